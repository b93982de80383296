.sheet { display: grid; grid-template-columns: minmax(0, 1fr); gap: 8px; }
.sheet > * { margin: 0; }
h2 { margin: 0; font-size: 1.3rem; }
p { font-size: 0.85rem; }

fieldset { display: grid; min-width: 0; padding: 0; border: 0; }
legend { margin-bottom: 4px; padding: 0; font-weight: 600; }
fieldset label { margin: 0; font-size: 0.85rem; font-weight: 400; }

.hand { grid-template-columns: repeat(3, minmax(0, 1fr)); gap: 4px 8px; }
.hand label { gap: 0; }
.goals { gap: 0; }
.goal { display: flex; align-items: center; gap: 6px; min-height: 32px; }
.goal label { flex: 1; }
.goal > input { flex: none; width: 4.4em; min-height: 0; height: 28px; padding-inline: 6px 2px; }
