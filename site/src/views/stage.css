.stage {
  position: relative;
  touch-action: none;
  user-select: none;
  -webkit-user-select: none;
}

canvas {
  display: block;
  width: 100%;
  aspect-ratio: 1;
}

.pinned {
  position: absolute;
  display: grid;
  translate: -50% -50%;
}
