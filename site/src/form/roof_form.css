.new-spout { display: grid; grid-template-columns: auto minmax(0, 1fr) auto; gap: 0.4rem }
.new-spout select { width: 100% }
.idle { display: block }
.journey { padding-top: 1rem; border-top: 1px solid var(--border) }

@media (max-width: 28rem) {
  .new-spout { grid-template-columns: auto minmax(0, 1fr) }
  .new-spout button { grid-column: 1 / -1 }
}
