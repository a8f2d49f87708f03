.stage {
  position: relative;
  touch-action: none;
  user-select: none;
  -webkit-user-select: none;
}

.pinned {
  position: absolute;
  display: grid;
  translate: -50% -50%;
}
