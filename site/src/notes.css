section { display: grid; gap: 10px; }
section > * { margin: 0; }
h3 { font-size: 1.1rem; }
dl { display: grid; grid-template-columns: 1fr 1fr; gap: 8px; }
dl div { display: flex; flex-direction: column-reverse; gap: 0; }
dt { color: var(--muted-foreground); font-size: 0.8rem; font-weight: 400; }
dd { margin: 0; color: var(--primary-text); font: 700 1.5rem / 1.1 var(--font-heading); }
.stump { font-weight: 400; }
progress { width: 100%; }
