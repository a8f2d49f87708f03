.workshop {
  --board: min(100dvh - 1.5rem, 100vw - 23.5rem);
  display: grid;
  grid-template: "board header" auto "board panel" 1fr / var(--board) 19.5rem;
  gap: 1.1rem 1.5rem;
  justify-content: center;
  align-content: center;
  padding: 0.75rem;
}

header {
  grid-area: header;
  padding-top: 0.9rem;
}

.back {
  display: inline-flex;
  align-items: center;
  gap: 0.4rem;
  padding-block: 0.3rem;
  color: var(--muted-foreground);
  text-decoration: none;
}

.back:hover {
  color: var(--gold);
}

h1 {
  font-size: 1.9rem;
}

.board {
  grid-area: board;
  align-self: start;
  z-index: 1;
  cursor: crosshair;
}

aside {
  grid-area: panel;
  display: flex;
  flex-direction: column;
  gap: 1.1rem;
}

.darkness {
  display: grid;
  grid-template-columns: 1fr auto;
  align-items: end;
  gap: 0.75rem;
}

.dragging,
.dragging :global(*) {
  cursor: grabbing;
}

.advice {
  min-height: 3lh;
  color: var(--muted-foreground);
}

@media (max-aspect-ratio: 1/1), (max-width: 36rem) {
  .workshop {
    /* In a short window the district comes first, and the controls are scrolled to. */
    --least-board: min(18rem, 100dvh - 3rem);
    /* The width is a percentage, since 100vw would count the room that a scrollbar takes. */
    --board: min(100%, max(100dvh - 16rem, var(--least-board)));
    grid-template: "header" "board" "panel" / minmax(var(--board), min(30rem, 100%));
    gap: 0.4rem;
    align-content: start;
    padding: 0 0.25rem 1rem;
  }

  header,
  aside {
    padding: 0.4rem 0.6rem 0;
  }

  header {
    display: flex;
    flex-direction: row-reverse;
    justify-content: space-between;
    align-items: center;
  }

  h1 {
    font-size: 1.3rem;
  }

  .board {
    justify-self: center;
    width: var(--board);
  }

  aside {
    gap: 0.75rem;
    padding-top: 0;
  }
}
