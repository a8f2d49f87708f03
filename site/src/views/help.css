h2 {
  font: 700 1.5rem var(--font-heading);
}

p,
li + li {
  margin-top: 0.6rem;
}

ul {
  margin-top: 0.9rem;
}

b {
  color: var(--gold);
}

h3 {
  margin: 1rem 0 0;
}
