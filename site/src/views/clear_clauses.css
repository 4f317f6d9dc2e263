.others { flex: 1; min-width: 0 }

/* The whole field looks like the other clauses' menus, and not just the part that's typed in. */
.others :global(.multi-select) { min-height: 2.1rem; background-color: var(--wash) }
.others :global(.multi-select:not(:focus-within)) { border-color: color-mix(in srgb, var(--ink) 40%, var(--rule)) }
.others :global(.multi-select input) { min-width: 8rem; min-height: 1.6rem; background: none }
.others :global(.chip) { background: var(--sheet); overflow-wrap: anywhere }
