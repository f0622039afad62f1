/* This marks the sledge, and its margins are what should be in view around it. */
#lookout {
  position: absolute;
  width: 1px;
  height: 1px;
  scroll-margin: 40px 0;
}
