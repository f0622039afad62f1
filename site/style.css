@import "stet/look";

@palette { color: #ffc94d; gray: cool }

:root {
  --font-heading: "Iowan Old Style", Palatino, "Palatino Linotype", Georgia, serif;
  --radius: 10px;
  --night: #0a1525;
  --panel: #13243d;
  --panel-edge: #2b4468;
  --faint: #a3b9d4;
  --gold: #ffc94d;
  --safe: #57d69b;
  --wary: #ffab4a;
  --peril: #ff8a82;
}

body {
  background: var(--night);
}

.game {
  display: grid;
  gap: 10px;
  max-width: 1312px;
  margin: 0 auto;
  padding: 10px 16px;
  background: none;
}
