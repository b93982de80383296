.stage {
  position: relative;
  aspect-ratio: 1020 / 640;
  overflow: hidden;
  border-radius: 14px;
  background: #c5c069;
  box-shadow: 0 4px 18px #5a3c1440;
}

canvas { position: absolute; inset: 0; width: 100%; height: 100%; }
#map { cursor: crosshair; touch-action: none; outline-offset: -3px; }
#map.over-piece { cursor: grab; }
#map.carrying { cursor: grabbing; }

.caption {
  position: absolute;
  inset: auto auto 10px 10px;
  margin: 0;
  padding: 3px 11px;
  border-radius: 99px;
  color: var(--paper);
  background: #33230fd0;
  pointer-events: none;
}

.banner {
  position: absolute;
  inset: 12px 0 auto;
  width: fit-content;
  margin: 0 auto;
  padding: 6px 22px;
  border-radius: 99px;
  color: var(--paper);
  background: #3d6a22e6;
  font: 700 1.35rem var(--font-heading);
  pointer-events: none;
}

@media (prefers-reduced-motion: no-preference) {
  .banner { animation: drop-in 0.6s cubic-bezier(0.3, 1.6, 0.5, 1); }
}

@keyframes drop-in { from { translate: 0 -70px; } }

/* A finger on the map can't scroll, so the map never fills the whole screen. */
@media (max-width: 860px) and (min-height: 501px) {
  .stage { width: min(100%, (100svh - 110px) * 1020 / 640); margin-inline: auto; }
}

@media (max-width: 600px) and (orientation: portrait) {
  .stage {
    aspect-ratio: 640 / 1020;
    width: min(100%, min(76svh, 100svh - 110px) * 640 / 1020);
    margin-inline: auto;
  }
}
