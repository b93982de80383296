@import "stet/look";

@palette { color: #a64f22; gray: warm }

:root {
  --font-heading: "Iowan Old Style", "Palatino Linotype", Palatino, Georgia, serif;
  --paper: #fffaec;
  --edge: #dfcfa6;
  --radius: 10px;
}

body { background: #f2e7c9; }
