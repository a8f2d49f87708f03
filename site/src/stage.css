.stage {
  position: relative;
  width: 760px;
}

canvas {
  display: block;
  width: 100%;
  aspect-ratio: 1;
}
