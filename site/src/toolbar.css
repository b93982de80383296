.tools { display: flex; justify-content: center; gap: 8px; }

button {
  display: flex;
  flex: 1 1 0;
  flex-wrap: wrap;
  align-items: center;
  justify-content: center;
  gap: 0 4px;
  min-width: 0;
  max-width: 170px;
  padding: 7px 4px;
  border-radius: 12px;
  background: var(--paper);
  box-shadow: inset 0 0 0 1px var(--edge);
}

button:enabled:hover { background: white; }
button[aria-pressed="true"] { background: #ffefc4; box-shadow: inset 0 0 0 2.5px var(--primary); }

/* The tools may lie over the map, which mustn't show through. */
button:disabled { opacity: 1; }
button:disabled > span { opacity: 0.4; }

.picture { display: grid; place-items: center; width: 60px; max-width: 100%; aspect-ratio: 15 / 11; font-size: 1.5rem; }
.spent .picture { opacity: 0.4; }
.name { font-weight: 600; line-height: 1.2; text-align: start; }
small { display: block; font-weight: 400; }

/* Where there are six buttons or more, each takes just the room that its name needs. */
.crowded button { flex: 1 1 min-content; flex-wrap: nowrap; }
.crowded .picture { flex: none; width: 36px; }
.crowded .name { white-space: nowrap; }

@media (max-height: 680px) {
  .crowded button { flex-wrap: wrap; }
  .crowded .name { width: 100%; text-align: center; }
}

@media (max-width: 1180px), (max-height: 500px) {
  .tools { position: sticky; bottom: 6px; gap: 4px; }
  button { align-content: start; }
  .crowded button { flex-wrap: wrap; }
  .name { width: 100%; font-size: 0.66rem; text-align: center; white-space: nowrap; }
  small { font-size: inherit; }
}

@media (max-width: 380px) {
  .tools { gap: 2px; }
  button { padding-inline: 0; }
  .name { font-size: 0.56rem; }
}

@media (max-height: 500px) and (orientation: landscape) {
  .tools { position: static; display: grid; grid-template-columns: 68px 68px; }
}

/* The chosen tool swaps the theme's colors. Highlight won't do, since the map may show through it. */
@media (forced-colors: active) {
  button[aria-pressed="true"], button[aria-pressed="true"]:enabled:hover {
    forced-color-adjust: none;
    color: ButtonFace;
    background: ButtonText;
    border-color: ButtonText;
    outline-color: ButtonText;
    box-shadow: none;
  }

  .spent .picture { opacity: 1; }

  /* A painted picture keeps its colors, so it gets an outline in the text's. */
  canvas { filter: drop-shadow(1px 0) drop-shadow(-1px 0) drop-shadow(0 1px) drop-shadow(0 -1px); }
}
