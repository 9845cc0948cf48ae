@import "stet/look";

@palette { color: #8c2332; gray: warm }

:root {
  --font-heading: "Iowan Old Style", "Palatino Linotype", Palatino, "Liberation Serif", serif;
  --desk: light-dark(#f3eee4, #171412);
  --paper: light-dark(#fffdf8, #231f1c);
  --ink: light-dark(#1e1a17, #f0e9dd);
}

html, body { background: var(--desk) }

.tint-open { --tint: light-dark(#e8a10c, #d9a02b) }
.tint-reopened { --tint: light-dark(#9455d6, #b384ea) }
.tint-settled { --tint: light-dark(#3d9c68, #4fb57e) }
.tint-cause { --tint: light-dark(#3f8fd6, #5aa5e6) }
.tint-clash { --tint: light-dark(#e0403a, #f0665f) }

.paper {
  padding: clamp(1rem, 2vw, 1.5rem);
  border: 1px solid var(--border);
  border-radius: 0.75rem;
  background: var(--paper);
  box-shadow: 0 1px 3px rgb(60 40 10 / 0.07);
}
