.board {
  position: relative;
  width: 100%;
}

canvas {
  position: absolute;
  inset: 0;
  width: 100%;
  height: 100%;
  border-radius: 14px;
}

.ice-card {
  position: absolute;
  min-width: 0;
  min-height: 0;
  padding: 0;
  translate: -50% -50%;
  border-radius: 10px;
  background: none;
  cursor: pointer;
  touch-action: manipulation;
}

.ice-card:hover,
.ice-card:focus-visible {
  outline: 2px solid white;
  outline-offset: -2px;
}

.ice-card[aria-disabled="true"] {
  cursor: default;
}
