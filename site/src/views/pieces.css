.pole {
  display: grid;
  place-content: center;
  width: calc(var(--board) * 0.06);
  height: calc(var(--board) * 0.06);
  min-height: 0;
  padding: 0;
  border-radius: 50%;
  background: none;
  color: #dfe6fb;
  font-size: calc(var(--board) * 0.022);
  font-weight: 700;
  /* A ring may pass behind the letter. */
  -webkit-text-stroke: 0.25em #0b0f1e;
  paint-order: stroke;
}

.carried {
  display: grid;
  padding: 0.4rem 0.15rem;
  border: 1px solid;
  border-radius: 50%;
  background: var(--night);
  pointer-events: none;
}
