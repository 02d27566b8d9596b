.condition {
  display: inline-flex;
  align-items: center;
  gap: 0.35rem;
  padding: 0.1rem 0.55rem;
  border-radius: 1rem;
  background: color-mix(in srgb, var(--condition) 15%, transparent);
  font: 600 0.78rem / 1.5 var(--font-sans);
  white-space: nowrap;
  print-color-adjust: exact;
}

.condition::before { content: ""; padding: 0.25rem; border-radius: 50%; background: var(--condition) }
.then { white-space: nowrap }
