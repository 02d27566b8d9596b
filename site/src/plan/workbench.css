.workbench { display: grid; grid-template-columns: minmax(0, 1fr); justify-items: center; gap: 0.6rem }
.sheet { width: 100%; border: 1px solid var(--border); border-radius: 0.75rem; overflow: hidden }

/* Beside the form, the plan stays in view and is never taller than the window. */
@media (min-width: 56rem) {
  .workbench { position: sticky; top: 1rem }
  .sheet { max-width: calc(max(100dvh - 13.5rem, 20rem) * var(--shape)) }
}

.chosen { fill: white; fill-opacity: 0.3; stroke: var(--ink); stroke-width: 0.12 }
.chosen-face { stroke: var(--ink); stroke-width: 0.7; stroke-dasharray: 0.1 0.2 }

.target { cursor: pointer; opacity: 0 }
rect.target { fill: white }
path.target { stroke: white; stroke-width: 0.8 }

@media (hover: hover) {
  rect.target:hover { opacity: 0.14 }
  path.target:hover { opacity: 0.5 }
}
