.readback { padding: 1.1rem 1.25rem 0.75rem; overflow-wrap: anywhere }
h2.eyebrow { color: var(--ink) }
.headline { margin: 0.15rem 0 0.3rem; font: 400 clamp(1.5rem, 2.4vw, 2.1rem) / 1.15 var(--serif) }
.small-print { max-width: 62rem; margin: 0; color: var(--muted-foreground) }
