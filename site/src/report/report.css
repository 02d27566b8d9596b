.report { display: grid; grid-template-columns: minmax(0, 1fr); gap: 2rem; max-width: 72rem; margin: 0.5rem auto 3rem }
.report > header { display: flex; align-items: end; justify-content: space-between; gap: 1rem }
.report :global(section) { display: grid; grid-template-columns: minmax(0, 1fr); gap: 0.75rem; align-content: start; outline: none }
.report :global(h3) { font-size: 1.35rem; break-after: avoid }
.report :global(.loose-ends) { columns: 26rem; column-gap: 2rem }
.report :global(.loose-ends li) { break-inside: avoid }
h2 { font-size: 2.2rem; overflow-wrap: anywhere }

.halves { display: grid; grid-template-columns: repeat(auto-fit, minmax(min(26rem, 100%), 1fr)); gap: 2rem }
figure { display: grid; gap: 0.6rem; align-content: start; margin: 0; break-inside: avoid }

.figures {
  display: grid;
  grid-template-columns: repeat(auto-fit, minmax(9.5rem, 1fr));
  gap: 1rem;
  margin: -0.75rem 0 0;
  padding-block: 1rem;
  border-block: 1px solid var(--border);
}

.figures > div { display: block }
dd { margin: 0 }
.figure { font: 600 1.9rem / 1.3 var(--font-heading) }

@media print {
  button { display: none }
  figure { max-width: 15cm; width: 100%; margin-inline: auto }
}
