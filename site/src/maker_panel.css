.sheet { display: grid; grid-template-columns: minmax(0, 1fr); gap: 8px; }
.sheet > * { margin: 0; }
h2 { margin: 0; font-size: 1.3rem; }
p { font-size: 0.85rem; }
