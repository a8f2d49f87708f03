.tray {
  display: grid;
  grid-template-columns: repeat(auto-fill, minmax(3.5rem, 1fr));
  gap: 0.4rem;
}

.lamp {
  display: grid;
  justify-items: center;
  gap: 0;
  padding: 0.5rem 0 0.4rem;
  border: 1px solid var(--line);
  border-radius: 0.6rem;
  line-height: 1.25;
  cursor: grab;
  touch-action: none;
}

.lamp.spare {
  background: var(--raised);
}

.lamp[aria-pressed="true"] {
  border-color: currentColor;
  box-shadow: 0 0 0 1px currentColor, 0 0 1.1rem -0.3rem currentColor;
}

svg {
  width: min(2.75rem, 100%);
  height: 2.125rem;
}

/* A lamp that's up on a pole leaves a pale outline of itself in the tray. */
.lamp:not(.spare) path {
  fill-opacity: 0.2;
  stroke: currentColor;
}

strong {
  color: var(--foreground);
}

small {
  color: var(--muted-foreground);
  font-size: 0.75rem;
}

/* Under the district, all the lamps share one row. */
@media (max-aspect-ratio: 1/1), (max-width: 36rem) {
  .tray {
    grid-template-columns: none;
    grid-auto-columns: minmax(0, 5rem);
    grid-auto-flow: column;
    gap: 0.3rem;
    justify-content: center;
  }

  small {
    font-size: 0.68rem;
    white-space: nowrap;
  }
}
