.site { display: grid; padding-block: 0.3rem }
.prices { display: grid; grid-template-columns: repeat(auto-fit, minmax(9.5rem, 1fr)); gap: 0.75rem; align-items: end }
.printed { display: none }

@media print {
  /* A field may hold an entry that isn't finished, so paper gets the price that the figures use. */
  .prices input { display: none }
  .prices > div { break-inside: avoid }
  .printed { display: block }

  /* On paper, the headings' sorting numbers and arrows would look like footnotes. */
  section :global(.table-sort > [aria-hidden]) { display: none }

  /* The last column has nothing but buttons, so on paper the one before it ends the row. */
  .all-repairs :global(tr > :nth-child(5)) { display: none }
  .all-repairs :global(tr > :nth-child(4)) { padding-inline-end: 0 }
}
