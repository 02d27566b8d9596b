.party { border: 1px solid var(--border); border-radius: 0.75rem; background: var(--card); overflow: hidden; break-inside: avoid }
header { display: grid; grid-template-columns: 1fr auto; gap: 0 1rem; align-items: baseline; padding: 0.7rem 1rem; background: var(--street) }
h4 { margin: 0; font: 600 1.2rem var(--font-heading); overflow-wrap: anywhere }

ol { margin: 0; padding: 0 1rem }
li { display: grid; grid-template-columns: auto 1fr auto; gap: 0.4rem 0.75rem; margin: 0; padding-block: 0.7rem }
li + li { border-top: 1px solid var(--border) }
li small { color: var(--muted-foreground) }

.done { grid-column: 2 / -1; justify-self: start }

.kind { width: 1.3rem; height: 1.3rem; color: var(--water) }
.masonry .kind { color: var(--damaged) }
.cost { font-variant-numeric: tabular-nums; white-space: nowrap }
