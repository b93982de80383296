section { display: grid; gap: 10px; }
section > * { margin: 0; }
h3 { font-size: 1.1rem; }
dl { display: grid; grid-template-columns: 1fr 1fr; gap: 8px; }
dl div { display: flex; flex-direction: column-reverse; gap: 0; }
dt { color: var(--muted-foreground); font-size: 0.8rem; font-weight: 400; }
dd { margin: 0; color: var(--primary-text); font: 700 1.5rem / 1.1 var(--font-heading); }
.stump { font-weight: 400; }
progress { width: 100%; }

/* A high-contrast theme takes away the backgrounds that the bar is made of. */
@media (forced-colors: active) {
  progress { forced-color-adjust: none; height: 10px; border: 1px solid CanvasText; background: Canvas; }
  progress::-webkit-progress-bar { height: 100%; background: Canvas; }
  progress::-webkit-progress-value { background: CanvasText; }
  progress::-moz-progress-bar { background: CanvasText; }
}
