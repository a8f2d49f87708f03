.lamp-controls,
.toolbar {
  display: flex;
  align-items: center;
  gap: 0.15rem;
}

.lamp-controls {
  padding: 0.2rem;
  border: 1px solid var(--line);
  border-radius: 0.6rem;
}

/* It has room for its warning, so that it stays put when that goes. */
.hint {
  flex: 0 1 7.5rem;
  container-type: inline-size;
  min-width: 0;
  height: 2.5rem;
  margin-left: auto;
  padding: 0 0.4rem;
  background: var(--line);
  line-height: 1.1;
  white-space: normal;
}

@container (max-width: 5.8rem) {
  .hint :global(svg) {
    display: none;
  }
}

.hint small {
  display: block;
  color: var(--gold);
  font-size: 0.7rem;
  font-weight: 400;
}

/* Its two words are stacked, which leaves the meter room on a narrow screen. */
.look-closer {
  width: min-content;
  height: 2.5rem;
  padding: 0 0.5rem;
  background: var(--line);
  line-height: 1.1;
  white-space: normal;
}

.look-closer[aria-pressed="true"] {
  background: var(--ring-color);
  color: var(--night);
}

@media (max-width: 22rem) {
  .look-closer :global(svg) {
    display: none;
  }
}

output {
  flex: 1;
  text-align: center;
  font-variant-numeric: tabular-nums;
}

/* Quick taps are nudges, and not a wish to zoom. */
button {
  touch-action: manipulation;
}
