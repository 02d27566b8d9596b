.earlier { padding: 0.7rem 0.85rem; border: 1px dashed var(--unknown); border-radius: 0.5rem; background: var(--paper) }
h3 { margin-inline-end: auto }
button { justify-self: start; background: var(--card) }
