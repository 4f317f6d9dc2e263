svg { position: absolute; pointer-events: none }
.arrows { top: 0; left: 0; width: 100%; height: calc(var(--row) * 6); overflow: visible }
.arrow { fill: none; stroke: var(--ink); stroke-width: 4.5; marker-end: url(#arrowhead) }
marker path { fill: var(--ink) }
