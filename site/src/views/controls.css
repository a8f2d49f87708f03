.lamp-controls,
.toolbar {
  display: flex;
  align-items: center;
  gap: 0.15rem;
}

.lamp-controls {
  padding: 0.2rem;
  border: 1px solid var(--line);
  border-radius: 0.6rem;
}

output {
  flex: 1;
  text-align: center;
  font-variant-numeric: tabular-nums;
}

/* Quick taps are nudges, and not a wish to zoom. */
button {
  touch-action: manipulation;
}
