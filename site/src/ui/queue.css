.queue { display: flex; flex-direction: column; padding: 0; overflow: hidden }
header { display: flex; flex-wrap: wrap; align-items: baseline; gap: 0.5rem; padding: 1.1rem 1rem 0.8rem }
h2 { margin: 0 auto 0 0; font-size: 1.25rem }
progress { width: 100% }
ol { margin: 0; padding: 0; overflow-y: auto; list-style: none }
li { margin: 0; border-top: 1px solid var(--border) }

button {
  display: grid;
  grid-template-columns: minmax(2.4rem, auto) 1fr auto;
  align-items: center;
  gap: 0.5rem;
  width: 100%;
  padding: 0.4rem 1rem;
  border-radius: 0;
  outline-offset: -2px;
  text-align: start;
}

button:hover { background: var(--desk) }

button[aria-current="true"] {
  background: color-mix(in srgb, var(--primary) 8%, transparent);
  box-shadow: inset 3px 0 var(--primary-text);
}

i { font: italic 600 1.2rem var(--font-heading) }
small { display: block; color: var(--muted-foreground) }
