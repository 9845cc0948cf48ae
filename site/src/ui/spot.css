.spot { display: grid; grid-template-columns: minmax(0, 1fr); gap: 0.9rem; scroll-margin: 1rem }
header { display: flex; flex-wrap: wrap; align-items: center; gap: 0.25rem }
h2 { margin: 0 auto 0 0; font-size: 1.6rem }
h2 i { color: var(--primary-text) }

/* The height is steady, so that the buttons stay under the pointer from one spot to the next. */
.excerpt { display: grid; align-content: center; width: 100%; aspect-ratio: 660 / 140 }
.excerpt small { margin-top: 0.5rem }

.verdicts { display: grid; grid-template-columns: repeat(3, 1fr); gap: 0.75rem }
.verdicts button { height: auto; padding: 0.5rem; gap: 0.75rem; font-size: 1rem }
.verdicts button[aria-pressed="true"] { background: var(--primary); color: var(--primary-foreground) }
.verdicts kbd { color: inherit; opacity: 0.75 }
.specimen { width: auto; height: 2.5rem; fill: currentColor }

.reasons { min-height: 2lh; margin: -0.5rem 0 -1rem; padding: 0; font-size: 0.95rem; list-style: none }
.reasons li { margin: 0 }

@media (max-width: 40rem) {
  h2 { width: 100% }
  header button { flex: 1 1 auto; flex-direction: column; gap: 0; height: auto; padding: 0.25rem 0; font-size: 0.7rem }
  .reasons { min-height: 3lh; margin-bottom: 0 }
  .excerpt { aspect-ratio: 460 / 140 }
  .verdicts { gap: 0.4rem }
  .verdicts button { flex-direction: column; gap: 0; font-size: 0.8rem }
}
