@import "stet/look";

@palette { color: #ffc440; gray: cool }

:root {
  --font-heading: "Iowan Old Style", "Palatino Linotype", Palatino, Georgia, serif;
  --gold: #ffc440;
  --ring-color: #6ff4ff;
  --night: #0a0e1c;
  --raised: #151b31;
  --line: #283050;
}

body,
main.dark {
  background: var(--night);
}

dialog.dark {
  border-color: var(--line);
  background: var(--raised);
}

main {
  min-height: 100dvh;
  overflow: clip;
}

p,
h1,
h2 {
  margin: 0;
}
