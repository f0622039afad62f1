/* Every rule that depends on the window's size. A window has exactly one of these four layouts.

   Layout     When it applies, in CSS pixels        The river   The dock (news, controls, ending)
   Wide       whenever none of the others does      lies flat   is under the river
   Phone      under 540 wide and at least 360 high, is upright  floats over the foot of the river
              or up to 720 wide and over 500 high
   Sideways   at least 540 wide and up to 500 high, is upright  is beside the river
              or 721 to 1000 wide and up to 600 high
   Zoomed     under 540 wide and under 360 high     is upright  comes after it, and nothing floats

   The last three share the rules under "Upright", whose query is theirs put together. That query
   has one copy, in src/board/stage.stet, since the canvas has to be painted upright too and a
   style sheet can't share a query with code. src/window_sizes.tests checks that they all agree.

   The dock is `.floating` until the ending, and `.with-notice` while it's headed by the message
   about a lost save, which has to be in sight as the page opens.

   The other sheets come after this one, so to override a rule of theirs, a selector here has to be
   more specific. That's why most of them name a parent. */

/* Wide. --wide-picture-shape is the picture's width over its height, which app.stet takes from
   picture/layout.stet. */

.game {
  /* The river is as wide as it can be while the controls stay on the screen. */
  max-width: clamp(1020px, (100dvh - 256px) * var(--wide-picture-shape) + 32px, 1700px);
  margin: 0 auto;
  padding: 10px 16px;
}

.game .board {
  /* However short the window is, the river and the Haul button fit in it together. */
  --down-to-haul: 180px;
  max-width: calc((100dvh - var(--down-to-haul)) * var(--wide-picture-shape));
}

/* In any layout, these parts fold up as they run out of room. */

@media (width <= 1150px) {
  .game > header .buttons span { display: none; }
}

@media (width <= 1000px), (height <= 500px) {
  .dock .controls { grid-template-columns: repeat(2, minmax(0, 1fr)); }
  .controls .teams { grid-column: 1 / -1; }
  .game .board { --down-to-haul: 305px; }
}

@media (width <= 900px) {
  .dock .ending { grid-template-columns: minmax(0, 1fr); }
}

/* A finger's tip has to fit above or below its card. */
@media (height < 360px) {
  #held-tip [role="tooltip"] { max-width: none; font-size: 0.75rem; line-height: 1.2; }
}

/* Upright: what Phone, Sideways and Zoomed share. */
@media (width <= 720px), (height <= 500px), (width <= 1000px) and (height <= 600px) {
  @media (prefers-reduced-motion: no-preference) {
    html { scroll-behavior: smooth; }
  }

  .game {
    /* However much they say, floating controls leave room above them for the sledge. */
    --tallest-dock: calc(100dvh - clamp(110px, 25vw, 135px));

    max-width: 480px;
    padding: 8px 0 0;
  }

  /* The top bar. Where it sticks, the title scrolls away, and the day and the coins stay. */
  .game > header {
    top: -1.75rem;
    z-index: 1;
    background: var(--night);
    gap: 2px 8px;
    padding: 0 10px;
  }

  .game > header hgroup { flex: 1 0 100%; justify-content: space-between; gap: 6px; }
  .game > header h1 { font-size: 1.3rem; }
  .game > header .crossing { font-size: 0.72rem; }
  .game > header .gauges { gap: 14px; margin-inline-end: auto; font-size: 0.9rem; }
  .game > header .days { display: none; }

  /* The river. */
  .game .board { max-width: none; }

  .board #lookout {
    --behind: clamp(80px, max(18vw, 100dvh - 400px), 150px);
    scroll-margin: var(--behind) 0 min(520px, 100dvh - var(--behind));
  }

  /* A card that gets the focus mustn't be behind the top bar or the controls. */
  .board .ice-card { scroll-margin: 40px 0 min(310px, var(--tallest-dock) + 8px); }

  /* The news and the controls. */
  .dock.floating {
    gap: 4px;
    overflow-y: auto;
    padding: 6px 8px 8px;
    border-top: 1px solid var(--panel-edge);
    background: var(--panel);
  }

  .dock .news {
    display: grid;
    flex: none;
    place-items: center;
    min-height: 2.6em;
    font-size: 0.95rem;
  }

  .dock .controls { gap: 6px 8px; }
  .controls section { justify-content: end; gap: 4px; padding: 0; }
  .controls :is(.teams, .hauling) { justify-content: center; }
  .controls :is(h2, .hauling .hint) { display: none; }
  .controls .hint { font-size: 0.72rem; }
  .controls .choices { gap: 3px; }

  .controls .team {
    gap: 0;
    padding: 3px 2px;
    font-size: min(0.8rem, 3.9cqi);
    line-height: 1.3;
    text-align: center;
  }

  .controls .team span { font-size: 0.62rem; letter-spacing: -0.02em; }
  .controls #haul { font-size: 0.9rem; }

  /* The ending. It's the verdict that may float, and the table follows it. */
  .dock:not(.floating),
  .dock .ending { display: contents; }

  .ending .verdict {
    bottom: 0;
    gap: 6px;
    padding: 10px 12px;
    border-top: 1px solid var(--panel-edge);
    border-radius: 0;
    font-size: 0.9rem;
  }

  .ending h2 { font-size: 1.4rem; }
  .ending .verdict .row { --gap: 4px; }
  .ending .verdict button { flex: auto; padding-inline: 6px; font-size: 0.8rem; }
  .ending .bar { display: none; }

  .ending .planked {
    float: none;
    display: block;
    width: fit-content;
    margin-inline: auto 0;
    padding: 0 2px;
    font-size: 0.6rem;
  }

  .ending .margins { padding-inline: 0; }
  .ending .data-table { margin-inline: 0; padding-inline: 2px; }
  .ending :is(td, th) { padding-inline: 4px; font-size: 0.8rem; }

  /* The headings would otherwise push the margins off the side of a narrow phone. */
  .ending th:not([aria-sort$="scending"]) svg { display: none; }
}

/* Phone. The river is taller than the screen, so it scrolls behind the top bar and the dock. */
@media (width < 540px) and (height >= 360px), (width <= 720px) and (height > 500px) {
  .game > header,
  .dock.floating,
  .ending .verdict { position: sticky; }

  .dock.floating { bottom: 0; max-height: var(--tallest-dock); }
}

/* Sideways. The dock would cover the river, so it goes beside it. */
@media (width >= 540px) and (height <= 500px), (720px < width <= 1000px) and (height <= 600px) {
  main.game {
    display: grid;
    grid-template-columns: minmax(0, 1fr) clamp(330px, 55vw, 390px);
    align-items: start;
    column-gap: 0;
    max-width: 820px;
  }

  .game > header,
  .game > .dock,
  .ending .verdict { position: sticky; }

  .game > header { grid-column: 1 / -1; }

  .game > .dock {
    top: 2.5rem;
    display: flex;
    max-height: calc(100dvh - 2.5rem);
    overflow-y: auto;
  }

  /* To show Haul, the controls slide up under the title, unless that would hide a notice. */
  .dock.floating:not(.with-notice) { bottom: 0; }
}

/* Zoomed. There's no room for anything over the river or beside it, so the page just scrolls. */
@media (width < 540px) and (height < 360px) {
  /* A notice sticks within its parent, and this lets it leave the dock for the river. */
  .dock.with-notice { display: contents; }
}
