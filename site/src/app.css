/* The map is as wide as it can be while it and its tools still fit the window's height. */
main {
  display: grid;
  grid-template-columns: minmax(0, max(560px, (100dvh - 170px) * 1020 / 640)) 300px;
  justify-content: center;
  align-items: start;
  gap: 12px 16px;
  padding: 14px 16px;
}

header { grid-column: 1 / -1; display: flex; flex-wrap: wrap; align-items: center; gap: 8px 14px; }
h1 { margin: 0 auto 0 0; font-size: 1.8rem; color: #4a2a14; }
.doors { display: flex; }
.board, aside { display: grid; grid-template-columns: minmax(0, 1fr); gap: 12px; }

@media (max-width: 860px), (max-height: 500px) {
  main { grid-template-columns: minmax(0, 1fr); padding: 8px; }
  h1 { font-size: 1.5rem; }
  aside { display: contents; }
  aside > :global(:first-child) { grid-row: 2; }
}

/* The buttons go beside the title, and the clock under both. */
@media (max-width: 600px) {
  header { column-gap: 0; }
  h1, .doors { order: -1; }
  .doors button { padding-inline: 8px; }
}

@media (max-width: 380px) {
  .roomy-only { display: none; }
}

/* On a phone that's held sideways, the tools stand beside the map. */
@media (max-height: 500px) and (orientation: landscape) {
  .board {
    grid-template-columns: minmax(0, calc((100svh - 16px) * 1020 / 640)) auto;
    justify-content: center;
    align-items: center;
  }
}
