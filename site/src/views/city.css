.city {
  display: grid;
  grid-template-columns: 19rem minmax(0, 122dvh);
  gap: 0 1rem;
  justify-content: center;
  align-items: center;
  padding-left: 2rem;
}

header {
  position: sticky;
  top: 0;
  display: grid;
  gap: 1.25rem;
  align-self: start;
  align-content: center;
  min-height: 100dvh;
}

h1 {
  color: #fff3d6;
  font-size: 4.2rem;
  line-height: 1;
  text-shadow: 0 0 2rem #ffa63c90;
}

h1 i {
  color: var(--gold);
  font-weight: 400;
}

.story {
  color: #b9c2de;
  font-size: 1.05rem;
  line-height: 1.55;
}

.tally {
  color: var(--muted-foreground);
}

.tally strong {
  color: var(--gold);
  font-size: 1.6rem;
}

.stars {
  margin-top: -0.6rem;
  color: var(--muted-foreground);
}

.stars :global(svg) {
  display: inline;
  margin-right: 0.4rem;
  vertical-align: -0.15em;
}

.stars :global(svg),
.star :global(svg) {
  color: var(--gold);
  fill: currentColor;
}

.star {
  position: absolute;
  top: 3%;
  right: 3%;
  display: grid;
  padding: 0.25em;
  border-radius: 50%;
  background: #0a0e1cd0;
}

.star :global(svg) {
  width: 1.3em;
  height: 1.3em;
}

.button {
  min-height: 2.9rem;
  font-size: 1rem;
}

nav {
  position: relative;
  display: block;
  container-type: inline-size;
}

.lot {
  position: absolute;
  display: grid;
  grid-template-columns: 100%;
  aspect-ratio: 1;
  translate: -50% -50%;
}

.lot > * {
  display: grid;
  place-content: end center;
  padding: 3%;
  border-radius: 0.2rem;
  color: #fff3d6;
  font: 600 max(0.62rem, 1.55cqw) / 1.2 var(--font-heading);
  text-align: center;
  text-decoration: none;
  transition: box-shadow 150ms;
}

.lot span {
  z-index: 1;
  padding: 0.2em 0.55em;
  border-radius: 0.4em;
  background: #0a0e1cd0;
}

.lot small {
  display: block;
  color: var(--gold);
  font: 400 0.85em var(--font-sans);
}

.lot .cut-off {
  color: #8590b5;
  font-weight: 400;
}

.waiting {
  box-shadow: 0 0 0 1.5px var(--gold);
}

.lot a:hover {
  box-shadow: 0 0 0 2px #fff3d6, 0 0 2rem #ffc44090;
}

/* On a small map, the names hang below their districts so as not to hide them. */
@container (max-width: 34rem) {
  .lot > * {
    padding: 0;
  }

  .lot span {
    padding-inline: 0.3em;
    font-size: 0.58rem;
    white-space: nowrap;
    translate: 0 65%;
  }

  .lot small {
    display: none;
  }
}

@media (max-aspect-ratio: 1/1), (max-width: 36rem) {
  .city {
    grid-template-columns: 100%;
    align-content: start;
    padding: 0;
  }

  header {
    position: static;
    gap: 0.8rem;
    justify-self: center;
    max-width: 30rem;
    min-height: 0;
    padding: 2rem 1.25rem 1rem;
    text-align: center;
  }

  h1 {
    font-size: 2.5rem;
  }
}

@media (max-height: 32rem) {
  header {
    gap: 0.6rem;
  }

  h1 {
    font-size: 2.2rem;
  }
}
