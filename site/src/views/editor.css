.editor { border-top: 3px solid var(--ink); background: var(--sheet) }
header { display: flex; align-items: center; gap: 0.25rem; padding: 0.5rem 0.75rem }
.swatch { width: 1.1rem; height: 1.1rem }
header :global(input) { flex: 1; min-width: 0; font: 700 1.25rem var(--serif) }
header :global(input):not(:hover, :focus) { border-color: var(--rule) }
