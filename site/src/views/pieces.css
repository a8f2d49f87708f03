.poles,
.patch-counts {
  position: absolute;
  inset: 0;
  container-type: inline-size;
  pointer-events: none;
}

/* A pole at the edge of a close view is cut off along with the picture. */
.poles.close {
  overflow: clip;
}

.pole {
  --picture: calc(100cqw * var(--zoom));
  display: grid;
  place-content: center;
  width: calc(var(--picture) * 0.06);
  height: calc(var(--picture) * 0.06);
  min-height: 0;
  padding: 0;
  border-radius: 50%;
  background: none;
  color: #dfe6fb;
  font-size: calc(var(--picture) * 0.022);
  font-weight: 700;
  /* A ring may pass behind the letter. */
  -webkit-text-stroke: 0.25em #0b0f1e;
  paint-order: stroke;
  pointer-events: auto;
}

.patch-count {
  color: var(--night);
  font-size: 4.2cqw;
  font-weight: 700;
  line-height: 1;
}

.carried {
  display: grid;
  padding: 0.4rem 0.15rem;
  border: 1px solid;
  border-radius: 50%;
  background: var(--night);
  pointer-events: none;
}
