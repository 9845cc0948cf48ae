@import "stet/look";

@palette { color: #8c2332; gray: warm }

:root {
  --font-heading: "Iowan Old Style", "Palatino Linotype", Palatino, "Liberation Serif", serif;
  --desk: light-dark(#f3eee4, #171412);
  --paper: light-dark(#fffdf8, #231f1c);
  --ink: light-dark(#1e1a17, #f0e9dd);
}

html, body { background: var(--desk) }

h2, h3 { font-family: var(--font-heading) }

.tint-open { --tint: light-dark(#e8a10c, #d9a02b) }
.tint-reopened { --tint: light-dark(#9455d6, #b384ea) }
.tint-settled { --tint: light-dark(#3d9c68, #4fb57e) }
.tint-cause { --tint: light-dark(#3f8fd6, #5aa5e6) }
.tint-inconsistent { --tint: light-dark(#e0403a, #f0665f) }

.paper {
  padding: clamp(1rem, 2vw, 1.5rem);
  border: 1px solid var(--border);
  border-radius: 0.75rem;
  background: var(--paper);
  box-shadow: 0 1px 3px rgb(60 40 10 / 0.07);
}

.caption { display: flex; flex-wrap: wrap; align-items: baseline; gap: 0.25rem 1rem; margin-bottom: 0.5rem }
.caption h2 { margin: 0 auto 0 0; font-size: 1.25rem; overflow-wrap: anywhere }

.tag {
  padding: 0.1rem 0.55rem;
  border-radius: 1rem;
  background: color-mix(in srgb, var(--tint) 24%, transparent);
  font-size: 0.75rem;
  font-weight: 400;
  white-space: nowrap;
}

.passages { display: grid; grid-template-columns: repeat(auto-fill, minmax(15rem, 1fr)); gap: 0.6rem }
.passage { padding: 0.6rem; border: 1px solid var(--border); border-radius: 0.5rem; background: var(--paper) }

.app { max-width: 84rem; margin: 0 auto; padding: 0 clamp(0.6rem, 2vw, 1.5rem) 2rem }
.masthead { display: flex; flex-wrap: wrap; align-items: center; gap: 0.5rem 2rem; padding: 0.9rem 0 }
.toolbar { display: flex; gap: 0.15rem; margin-left: auto }
.masthead h1 { margin: 0; font-size: clamp(1.05rem, 3vw, 1.5rem) }

.review { display: grid; grid-template-columns: minmax(0, 1fr); align-items: start; gap: 1rem }
.review .queue { max-height: 22rem }

.banner {
  display: flex;
  flex-wrap: wrap;
  align-items: center;
  justify-content: space-between;
  gap: 0.5rem;
  padding: 0.6rem 1rem;
  border-radius: 0.75rem;
  background: color-mix(in srgb, var(--tint) 20%, var(--paper));
}

.notes {
  --code-min-height: 14rem;
  --code-max-height: 62dvh;
  display: grid;
  grid-template-columns: minmax(0, 1fr);
  align-items: start;
  gap: 1rem;
}

.preview { max-height: 60dvh; overflow-y: auto }
.problems { margin: 0; padding: 0; list-style: none; overflow-wrap: anywhere }

.marked { display: grid; grid-template-columns: minmax(0, 1fr); align-items: start; gap: 1rem }
.findings h2 { font-size: 1.25rem }
.inconsistency { display: grid; gap: 0.5rem }
.inconsistency h3 { font-size: 1.05rem; color: var(--primary-text) }
.habits { margin: 0; padding: 0; list-style: none }
.sheet { padding: 1rem clamp(1rem, 3vw, 2.5rem) 3rem }
.sheet h2 { margin: 1.25rem 0 1.5rem; font-size: 2rem; text-align: center; overflow-wrap: anywhere }
.sheet .staff svg { margin-bottom: 1.2% }

@media screen and (min-width: 60rem) {
  .marked { grid-template-columns: minmax(0, 1fr) 24rem }
  .notes { grid-template-columns: repeat(2, minmax(0, 1fr)) }
  .review { grid-template: auto 1fr / 20rem minmax(0, 1fr) }
  .review .queue { position: sticky; top: 1rem; grid-area: 1 / 1 / 3; max-height: calc(100dvh - 6.5rem) }
}

@media (max-width: 48rem) {
  .masthead { gap: 0.25rem }
  .masthead hgroup { flex: 1 }
  .masthead hgroup p { display: none }
  .masthead [role="tablist"] { order: 1; width: 100% }
}

/* The part gets its own sheets, so that it can go on a stand without the findings. */
@media print {
  html, body, .sheet { border: 0; background: none; box-shadow: none }
  .masthead, .outputs, button.small { display: none }
  .marked { display: block }
  .findings { break-before: page }
  .findings .passage { max-width: 26rem; break-inside: avoid }
  .app, .sheet { padding: 0 0.25rem }
}
