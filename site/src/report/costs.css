.site { display: grid; padding-block: 0.3rem }
.prices { display: grid; grid-template-columns: repeat(auto-fit, minmax(9.5rem, 1fr)); gap: 0.75rem; align-items: end }

/* On paper, the headings' sorting numbers and arrows would look like footnotes. */
@media print {
  section :global(.table-sort > [aria-hidden]) { display: none }
}
