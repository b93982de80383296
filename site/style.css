@import "stet/look";

@palette { color: #a64f22; gray: warm }

:root {
  --font-heading: "Iowan Old Style", "Palatino Linotype", Palatino, Georgia, serif;
  --paper: #fffaec;
  --edge: #dfcfa6;
  --radius: 10px;
}

html, body, main { background: #f2e7c9; }
dialog.confirm { overflow-wrap: anywhere; }
h2, h3 { font-family: var(--font-heading); }

.sheet {
  padding: 10px 14px;
  border-radius: 14px;
  background: var(--paper);
  box-shadow: inset 0 0 0 1px var(--edge);
}
