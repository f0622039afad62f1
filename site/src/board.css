.board {
  position: relative;
  width: 100%;
}

canvas {
  position: absolute;
  inset: 0;
  width: 100%;
  height: 100%;
  border-radius: 14px;
}

.ice-card {
  position: absolute;
  min-width: 0;
  min-height: 0;
  padding: 0;
  translate: -50% -50%;
  border-radius: 10px;
  background: none;
  cursor: pointer;
  touch-action: manipulation;
}

.ice-card:hover,
.ice-card:focus-visible {
  outline: 2px solid white;
  outline-offset: -2px;
}

.ice-card[aria-disabled="true"] {
  cursor: default;
}

/* This marks the sledge, and its margins are what should be in view around it. */
#lookout {
  position: absolute;
  width: 1px;
  height: 1px;
  --behind: clamp(80px, 100dvh - 400px, 150px);
  scroll-margin: var(--behind) 0 min(520px, 100dvh - var(--behind));
}

@media (max-width: 720px) {
  /* A card that gets the focus mustn't be behind the controls. */
  .ice-card { scroll-margin-bottom: 240px; }
}
