.plan { display: block; width: 100%; background: var(--ground); user-select: none }
.grid { stroke: var(--ink); stroke-width: 0.04; opacity: 0.13; pointer-events: none }

.legend {
  display: flex;
  flex-wrap: wrap;
  justify-content: center;
  gap: 0.2rem 0.9rem;
  margin: 0;
  padding: 0;
  font-size: 0.8rem;
  color: var(--muted-foreground);
  print-color-adjust: exact;
}

li { display: flex; align-items: center; gap: 0.35rem; margin: 0 }
i { width: 1.1rem; height: 0.3rem; background: var(--condition, var(--sound)) }
i.soaked { height: 0.7rem; background: var(--water); opacity: 0.4 }

i[data-condition="unknown"] {
  background: repeating-linear-gradient(90deg, var(--unknown) 0 4px, transparent 0 7px);
}

i.shared {
  height: 0.55rem;
  background: radial-gradient(circle, var(--roof) 1px, var(--sound) 1.5px) 0 / 6px 100%;
}

b { width: 1rem; border-radius: 50%; background: #a3162f; color: white; line-height: 1rem; text-align: center }
