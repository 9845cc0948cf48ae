.offer { display: grid; gap: 0.75rem; padding: 0.9rem; border-radius: 0.6rem; background: var(--desk) }
h3 { margin: 0; font-size: 1.15rem }
.parallels { display: flex; align-items: center; gap: 0.5rem; margin: -0.5rem 0 0 }
