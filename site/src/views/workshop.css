.workshop {
  --board: min(100dvh - 1.5rem, 100vw - 23.5rem);
  display: grid;
  grid-template: "board header" auto "board panel" 1fr / var(--board) 19.5rem;
  gap: 1.1rem 1.5rem;
  justify-content: center;
  align-content: center;
  padding: 0.75rem;
}

header {
  grid-area: header;
  padding-top: 0.9rem;
}

.back {
  display: inline-flex;
  align-items: center;
  gap: 0.4rem;
  padding-block: 0.3rem;
  color: var(--muted-foreground);
  text-decoration: none;
}

.back:hover {
  color: var(--gold);
}

h1 {
  font-size: 1.9rem;
}

.board {
  grid-area: board;
  align-self: start;
  z-index: 1;
  cursor: crosshair;
}

aside {
  grid-area: panel;
  display: flex;
  flex-direction: column;
  gap: 1.1rem;
}

.pole {
  display: grid;
  place-content: center;
  width: calc(var(--board) * 0.06);
  height: calc(var(--board) * 0.06);
  min-height: 0;
  padding: 0;
  border-radius: 50%;
  background: none;
  color: #dfe6fb;
  font-size: calc(var(--board) * 0.019);
  font-weight: 700;
}

.dragging,
.dragging :global(*) {
  cursor: grabbing;
}

.carried {
  display: grid;
  padding: 0.4rem 0.15rem;
  border: 1px solid;
  border-radius: 50%;
  background: var(--night);
  pointer-events: none;
}

.advice {
  min-height: 3lh;
  color: var(--muted-foreground);
}

.won {
  position: sticky;
  bottom: 0.5rem;
  z-index: 2;
  display: grid;
  gap: 0.6rem;
  padding: 1rem;
  border: 1px solid #ffc44080;
  border-radius: 0.8rem;
  background: linear-gradient(#2c2218, var(--raised));
  box-shadow: 0 0 2.5rem -0.8rem var(--gold);
}

.won h2 {
  color: var(--gold);
  font: 700 1.35rem var(--font-heading);
}

.won .button:not(.primary) {
  background: var(--line);
}

.meter {
  display: grid;
  grid-template-columns: 1fr auto;
  align-items: baseline;
  gap: 0.35rem;
  font-variant-numeric: tabular-nums;
}

.lit {
  color: var(--muted-foreground);
}

.lit strong {
  color: var(--gold);
  font-size: 1.6rem;
}

.dark-count {
  color: var(--ring-color);
}

.dark-count.none {
  color: var(--muted-foreground);
}

.bar {
  grid-column: 1 / -1;
  height: 0.4rem;
  border-radius: 1rem;
  background: var(--line);
}

.bar div {
  height: 100%;
  border-radius: inherit;
  background: linear-gradient(90deg, #ff8a3c, var(--gold));
  box-shadow: 0 0 0.7rem #ffc44080;
  transition: width 120ms;
}

@media (max-aspect-ratio: 1/1), (max-width: 36rem) {
  .workshop {
    --board: min(100vw - 0.5rem, 100dvh - 16rem);
    grid-template: "header" "board" "panel" / minmax(var(--board), min(30rem, 100%));
    gap: 0.4rem;
    align-content: start;
    padding: 0 0.25rem 1rem;
  }

  header,
  aside {
    padding: 0.4rem 0.6rem 0;
  }

  header {
    display: flex;
    flex-direction: row-reverse;
    justify-content: space-between;
    align-items: center;
  }

  h1 {
    font-size: 1.3rem;
  }

  .board {
    justify-self: center;
    width: var(--board);
  }

  aside {
    gap: 0.75rem;
    padding-top: 0;
  }
}
