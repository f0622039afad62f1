@import "stet/look";

@palette { color: #ffc94d; gray: cool }

:root {
  --font-heading: "Iowan Old Style", Palatino, "Palatino Linotype", Georgia, serif;
  --radius: 10px;
  --night: #0a1525;
  --panel: #13243d;
  --panel-edge: #2b4468;
  --faint: #a3b9d4;
  --gold: #ffc94d;
  --timber: #d2a56d;
  --safe: #57d69b;
  --wary: #ffab4a;
  --peril: #ff8a82;
}

/* The page is always dark. The look's dialogs, tables and buttons take their colors from these. */
html.dark {
  --background: #0a1525;
  --card: #13243d;
  --popover: #13243d;
  --muted: #1b3050;
  --accent: #1b3050;
  --secondary: #263e61;
  --border: #2b4468;
  --input: #6f8db5;
  --muted-foreground: #a3b9d4;
}

html,
body {
  background: var(--night);
}

.game,
.dock {
  display: flex;
  flex-direction: column;
  gap: 8px;
}

.game {
  /* The river is as wide as it can be while the controls stay on the screen. */
  max-width: clamp(1020px, (100dvh - 256px) * 2.56 + 32px, 1700px);
  margin: 0 auto;
  padding: 10px 16px;
}

header p,
h1,
.dock p,
.dock h2 {
  margin: 0;
}

.news {
  min-height: 1.5em;
  font: italic 1.15rem / 1.3 var(--font-heading);
  text-align: center;
}

/* A tip lies over other cards and buttons, which the pointer still has to reach. */
.tip {
  pointer-events: none;
}

/* These are the screens on which board.stet turns the river upright. */
@media (max-width: 720px), (max-height: 500px), (max-width: 1000px) and (max-height: 600px) {
  @media (prefers-reduced-motion: no-preference) {
    html { scroll-behavior: smooth; }
  }

  .game {
    /* How the top bar, the controls and the verdict are placed. */
    --bars: sticky;

    /* However much they say, the controls leave room above them for the sledge. */
    --tallest-dock: calc(100dvh - clamp(110px, 25vw, 135px));

    max-width: 480px;
    padding: 8px 0 0;
  }

  /* The river is taller than a phone, so it scrolls behind the controls. */
  .dock.floating {
    position: var(--bars);
    bottom: 0;
    gap: 4px;
    max-height: var(--tallest-dock);
    overflow-y: auto;
    padding: 6px 8px 8px;
    border-top: 1px solid var(--panel-edge);
    background: var(--panel);
  }

  /* At the end, it's the verdict that floats, and the table follows it. */
  .dock:not(.floating) {
    display: contents;
  }

  .news {
    display: grid;
    flex: none;
    place-items: center;
    min-height: 2.6em;
    font-size: 0.95rem;
  }
}

/* Zoomed far in, there's no room for anything over the river or beside it, so the page just scrolls. */
@media (width < 540px) and (height < 360px) {
  .game { --bars: static; }
  .dock.floating { max-height: none; }

  /* This lets a message about a lost save float over the river. */
  .dock:has(.loss) { display: contents; }
}

/* On a phone that's held sideways, the controls would cover the river, so they go beside it. */
@media (min-width: 540px) and (max-height: 500px), (720px < width <= 1000px) and (max-height: 600px) {
  .game {
    display: grid;
    grid-template-columns: minmax(0, 1fr) clamp(330px, 55vw, 390px);
    align-items: start;
    column-gap: 0;
    max-width: 820px;
  }

  .game > header {
    grid-column: 1 / -1;
  }

  .game > .dock {
    position: sticky;
    top: 2.5rem;
    display: flex;
    max-height: calc(100dvh - 2.5rem);
    overflow-y: auto;
  }

  /* To show Haul, the controls may slide up under the title, but not with a message at their head. */
  .game > .dock:has(.loss) { bottom: auto; }
}
