.stage {
  position: relative;
  overflow: hidden;
  border-radius: 14px;
  background: #c5c069;
  box-shadow: 0 10px 40px #0007;
}

canvas { display: block; width: 100%; height: auto; }
#map { position: absolute; inset: 0; }
