.workbench { display: grid; grid-template-columns: minmax(0, 1fr); justify-items: center; gap: 0.6rem }
.sheet { width: 100%; border: 1px solid var(--border); border-radius: 0.75rem; overflow: hidden }

/* Beside the form, the plan stays in view and is never taller than the window. */
@media (min-width: 56rem) {
  .workbench { position: sticky; top: 1rem }
  .sheet { max-width: calc(max(100dvh - 13.5rem, 20rem) * var(--shape)) }
}

.toolbar { display: flex; flex-wrap: wrap; align-items: center; gap: 0.3rem 1rem; width: 100% }

/* Where the tools don't fit in one row, they take two, so that none has to shrink. */
.segmented { flex-wrap: wrap; max-width: 100% }
.segmented button { flex: 1 0 auto }

@media (pointer: coarse) and (max-width: 25rem) {
  .segmented button { flex-basis: 30% }
}

/* Its height is fixed, so that the plan doesn't shift under a drag when the words change. */
.hint { flex: 1 1 16rem; height: 2.5rem; align-content: center; font-size: 0.8rem; line-height: 1.2rem }
.hint button { min-height: 0; font: inherit }

/* Any other tool takes the pointer for itself. */
.sheet :global(.plan:not([data-tool="inspect"])) { cursor: crosshair; touch-action: none }
.sheet :global(.plan:not([data-tool="inspect"]) *) { pointer-events: none }
.sheet :global(.plan[data-tool="arrange"]) { cursor: move }

.handle { fill: white; stroke: #3a2414; stroke-width: 0.1 }
.sketch { --tone: var(--ink); fill: var(--tone); fill-opacity: 0.2; stroke: var(--tone); stroke-width: 0.12 }
.sketch.refused { --tone: var(--failing); stroke-dasharray: 0.4 0.25 }

.chosen { fill: var(--chosen); fill-opacity: 0.42 }
.chosen-face { stroke: var(--ink); stroke-width: 0.7; stroke-dasharray: 0.1 0.2 }

.target { cursor: pointer; opacity: 0 }
rect.target { fill: white }
:global([data-tool="arrange"]) rect.target { fill: none; stroke: var(--ink); stroke-width: 0.06; opacity: 0.5 }
path.target { stroke: white; stroke-width: 0.8 }

@media (hover: hover) {
  rect.target:hover { opacity: 0.14 }
  path.target:hover { opacity: 0.5 }
}
