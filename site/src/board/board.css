.board {
  position: relative;
  width: 100%;
  margin-inline: auto;

  /* A finger that's held here asks for a tip, and not to select or copy anything. */
  -webkit-user-select: none;
  user-select: none;
  -webkit-touch-callout: none;
}

.ice-card {
  position: absolute;
  min-width: 0;
  min-height: 0;
  padding: 0;
  translate: -50% -50%;
  border-radius: 10px;
  background: none;
  cursor: pointer;
  touch-action: manipulation;

  /* With forced colors the look gives every button a border, which would run through the tags. */
  border: none;
}

/* The ring is painted on the canvas, under the tags. */
.ice-card:focus-visible {
  outline: none;
}

.ice-card[aria-disabled="true"] {
  cursor: default;
}
