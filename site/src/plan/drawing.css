.drawing { text-rendering: geometricPrecision }
.wall, .overlay { pointer-events: none }
path { fill: none }

.street { fill: var(--street) }
.courtyard { fill: var(--courtyard) }
.roof { fill: var(--roof) }
.shadow { fill: #2b1605; opacity: 0.2; pointer-events: none }

.masonry { stroke: var(--condition); stroke-width: 0.32 }
.shared .masonry { stroke-width: 0.6 }
[data-condition="unknown"] .masonry { stroke-dasharray: 0.45 0.25 }
.seam { stroke: var(--roof); stroke-width: 0.14; stroke-dasharray: 0 0.5; stroke-linecap: round }
.torons { stroke: var(--sound); stroke-width: 0.13; stroke-linecap: round }
.soaked { stroke: var(--water); stroke-width: 1.2; opacity: 0.35 }

.urgent-mark circle { fill: #a3162f; stroke: white; stroke-width: 0.12 }
.urgent-mark path { stroke: white; stroke-width: 0.16; stroke-linecap: round }

.pond { fill: var(--water); opacity: 0.3 }
.pond.edge { fill: none; stroke: var(--water); stroke-width: 1 }
.spout { stroke: var(--terracotta); stroke-width: 0.55 }
.spout[data-state="blocked"] { stroke: var(--ink); stroke-dasharray: 0.18 0.1 }
.stream-bed { stroke: var(--water); stroke-width: 0.26; stroke-linecap: round }
.splash { fill: var(--water); stroke: var(--water); stroke-opacity: 0.3; stroke-width: 0.4 }

.stream {
  stroke: #e3f4ff;
  stroke-width: 0.11;
  stroke-linecap: round;
  stroke-dasharray: 0.25 0.75;
}

.rivulets {
  stroke: var(--water);
  stroke-width: 0.08;
  stroke-linecap: round;
  stroke-dasharray: 0.3 0.2;
  opacity: 0.75;
}

@media (prefers-reduced-motion: no-preference) {
  .stream { animation: run 1.1s linear infinite }
  .rivulets { animation: run 2.4s linear infinite }
}

@keyframes run {
  to { stroke-dashoffset: -1 }
}

.name text {
  fill: var(--ink);
  font: italic 0.85px var(--font-heading);
  text-anchor: middle;
  dominant-baseline: central;
}

.name.of-house text {
  font: 600 1.1px var(--font-heading);
  stroke: var(--roof);
  stroke-width: 0.2;
  stroke-opacity: 0.7;
  stroke-linejoin: round;
  paint-order: stroke;
}

.name .note { font: 0.6px var(--font-sans) }
.name.of-house .flag { font: 700 0.62px var(--font-sans); fill: var(--failing) }
