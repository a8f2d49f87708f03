button {
  min-height: 2.6rem;
  background: var(--line);
}
