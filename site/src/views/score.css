.won {
  position: sticky;
  bottom: 0.5rem;
  z-index: 2;
  display: grid;
  gap: 0.6rem;
  padding: 1rem;
  border: 1px solid #ffc44080;
  border-radius: 0.8rem;
  background: linear-gradient(#2c2218, var(--raised));
  box-shadow: 0 0 2.5rem -0.8rem var(--gold);
}

.won h2 {
  color: var(--gold);
  font: 700 1.35rem var(--font-heading);
}

.star {
  display: flex;
  align-items: center;
  gap: 0.4rem;
}

.star :global(svg) {
  color: var(--gold);
  fill: currentColor;
}

.won .button:not(.primary) {
  background: var(--line);
}

.meter {
  display: grid;
  grid-template-columns: 1fr auto;
  align-items: baseline;
  gap: 0.35rem;
  font-variant-numeric: tabular-nums;
}

.lit {
  color: var(--muted-foreground);
}

.lit strong {
  color: var(--gold);
  font-size: 1.6rem;
}

.dark-count {
  color: var(--ring-color);
}

.dark-count.none {
  color: var(--muted-foreground);
}

.bar {
  grid-column: 1 / -1;
  height: 0.4rem;
  border-radius: 1rem;
  background: var(--line);
}

.bar div {
  height: 100%;
  border-radius: inherit;
  background: linear-gradient(90deg, #ff8a3c, var(--gold));
  box-shadow: 0 0 0.7rem #ffc44080;
  transition: width 120ms;
}
