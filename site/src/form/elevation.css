.elevation { position: relative; border-bottom: 4px solid var(--condition) }
svg { display: block; width: 100% }
path { fill: none }
text { fill: var(--muted-foreground); font-size: 13px; text-anchor: middle }

.plaster { fill: var(--plaster) }
[data-condition="unknown"] .plaster { fill: var(--muted); stroke: var(--unknown); stroke-dasharray: 5 4 }
.beams { stroke: #5b3a1e; stroke-width: 5; stroke-dasharray: 0 30; stroke-linecap: round }
.streaks { stroke: #5b3a1e; stroke-width: 4; stroke-linecap: round; opacity: 0.14 }
.mortar { fill: #7a5230 }
.courses { stroke: #b98654; stroke-width: 7; stroke-dasharray: 13 2 }

.crack { stroke: #24130a; stroke-width: 1; stroke-linejoin: bevel; stroke-linecap: round }
.crack[data-width="open"] { stroke-width: 2.6 }
.crack[data-width="gaping"] { stroke-width: 5.5 }

.meters { position: absolute; inset: 13% 0 0; display: grid; grid-auto-flow: column; grid-auto-columns: minmax(0, 1fr) }
