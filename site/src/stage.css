.stage {
  position: relative;
  aspect-ratio: 1020 / 640;
  overflow: hidden;
  border-radius: 14px;
  background: #c5c069;
  box-shadow: 0 4px 18px #5a3c1440;
}

canvas { position: absolute; inset: 0; width: 100%; height: 100%; }
#map { cursor: crosshair; touch-action: none; outline-offset: -3px; }
#map.over-piece { cursor: grab; }
#map.carrying { cursor: grabbing; }

.caption {
  position: absolute;
  inset: auto auto 10px 10px;
  padding: 3px 11px;
  border-radius: 99px;
  color: var(--paper);
  background: #33230fd0;
  pointer-events: none;
}

/* A finger on the map can't scroll, so the map never fills the whole screen. */
@media (max-width: 600px) and (orientation: portrait) {
  .stage { aspect-ratio: 640 / 1020; width: min(100%, 76svh * 640 / 1020); margin-inline: auto; }
}
