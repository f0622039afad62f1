@import "stet/look";

@palette { color: #ffc94d; gray: cool }

:root {
  --font-heading: "Iowan Old Style", Palatino, "Palatino Linotype", Georgia, serif;
  --radius: 10px;
}

body {
  background: #0a1525;
}

.game {
  display: grid;
  gap: 10px;
  max-width: 1312px;
  margin: 0 auto;
  padding: 10px 16px;
  background: none;
}
