h4 { margin: 0.25rem 0 -0.5rem; font: 600 1.05rem var(--font-heading); break-after: avoid }
ul { columns: 26rem; column-gap: 2rem }
li { break-inside: avoid }
small { margin-top: 0.2rem }
small :global(.condition) { color: var(--foreground) }
