.cascade { display: block; width: 100% }
path { fill: none; stroke-linecap: round; stroke-linejoin: round }
text { fill: var(--ink); text-anchor: middle }

.house { fill: var(--plaster); stroke: var(--card) }
.beams { stroke: #5b3a1e; stroke-width: 3.5; stroke-dasharray: 0 19 }
.door { fill: #5b3a1e }
.ground { stroke: var(--sound); stroke-width: 2 }
.rain { stroke: var(--water); stroke-width: 1.5 }
.course { stroke: var(--water); stroke-width: 3 }
.pool { fill: var(--water); opacity: 0.45 }
.dam { stroke: var(--failing); stroke-width: 4 }
