.new-spout { display: grid; grid-template-columns: auto minmax(0, 1fr) auto; gap: 0.4rem }
.new-spout select { width: 100% }
.journey { padding-top: 1rem; border-top: 1px solid var(--border) }
