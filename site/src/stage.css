.stage {
  position: relative;
  overflow: hidden;
  border-radius: 14px;
  background: #c5c069;
  box-shadow: 0 4px 18px #5a3c1440;
}

canvas { display: block; width: 100%; height: auto; }
#map { position: absolute; inset: 0; cursor: crosshair; touch-action: none; outline-offset: -3px; }
#map.over-piece { cursor: grab; }
#map.carrying { cursor: grabbing; }

.caption {
  position: absolute;
  inset: auto auto 10px 10px;
  padding: 3px 11px;
  border-radius: 99px;
  color: var(--paper);
  background: #33230fd0;
  pointer-events: none;
}
