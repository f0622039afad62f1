@import "stet/look";
@import "./layouts.css";

@palette { color: #ffc94d; gray: cool }

:root {
  --font-heading: "Iowan Old Style", Palatino, "Palatino Linotype", Georgia, serif;
  --radius: 10px;
  --night: #0a1525;
  --panel: #13243d;
  --panel-edge: #2b4468;
  --faint: #a3b9d4;
  --gold: #ffc94d;
  --timber: #d2a56d;
  --safe: #57d69b;
  --wary: #ffab4a;
  --peril: #ff8a82;
}

/* The page is always dark. The look's dialogs, tables and buttons take their colors from these. */
html.dark {
  --background: #0a1525;
  --card: #13243d;
  --popover: #13243d;
  --muted: #1b3050;
  --accent: #1b3050;
  --secondary: #263e61;
  --border: #2b4468;
  --input: #6f8db5;
  --muted-foreground: #a3b9d4;
}

html,
body {
  background: var(--night);
}

.game,
.dock {
  display: flex;
  flex-direction: column;
  gap: 8px;
}

header p,
h1,
.dock p,
.dock h2 {
  margin: 0;
}

.news {
  min-height: 1.5em;
  font: italic 1.15rem / 1.3 var(--font-heading);
  text-align: center;
}

/* A tip lies over other cards and buttons, which the pointer still has to reach. */
.tip {
  pointer-events: none;
}
