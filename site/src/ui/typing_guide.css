dl { display: grid; grid-template-columns: auto 1fr; gap: 0.35rem 1rem; margin: 0 }
dt, dd { margin: 0 }
code { color: var(--foreground); white-space: nowrap }
