.board {
  position: relative;
  width: 100%;

  /* However short the window is, the river and the Haul button fit in it together. */
  --down-to-haul: 180px;
  max-width: calc((100dvh - var(--down-to-haul)) * 2.56);
  margin-inline: auto;

  /* A finger that's held here asks for a tip, and not to select or copy anything. */
  -webkit-user-select: none;
  user-select: none;
  -webkit-touch-callout: none;
}

canvas {
  position: absolute;
  inset: 0;
  width: 100%;
  height: 100%;
  border-radius: 14px;
}

.ice-card {
  position: absolute;
  min-width: 0;
  min-height: 0;
  padding: 0;
  translate: -50% -50%;
  border-radius: 10px;
  background: none;
  cursor: pointer;
  touch-action: manipulation;

  /* With forced colors the look gives every button a border, which would run through the tags. */
  border: none;
}

/* The ring is painted on the canvas, under the tags. */
.ice-card:focus-visible {
  outline: none;
}

.ice-card[aria-disabled="true"] {
  cursor: default;
}

/* This marks the sledge, and its margins are what should be in view around it. */
#lookout {
  position: absolute;
  width: 1px;
  height: 1px;
  scroll-margin: 40px 0;
}

/* A finger's tip has to fit above or below its card. */
@media (height < 360px) {
  [role="tooltip"] { max-width: none; font-size: 0.75rem; line-height: 1.2; }
}

@media (max-width: 1000px) {
  .board { --down-to-haul: 305px; }
}

@media (max-width: 720px), (max-height: 500px), (max-width: 1000px) and (max-height: 600px) {
  .board { max-width: none; }

  #lookout {
    --behind: clamp(80px, max(18vw, 100dvh - 400px), 150px);
    scroll-margin: var(--behind) 0 min(520px, 100dvh - var(--behind));
  }

  /* A card that gets the focus mustn't be behind the top bar or the controls. */
  .ice-card { scroll-margin: 40px 0 min(310px, var(--tallest-dock) + 8px); }
}
