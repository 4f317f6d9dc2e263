section { container-type: inline-size; padding: 0 1.25rem 1rem }
header { display: flex; flex-wrap: wrap; align-items: center; gap: 0.25rem 1rem; margin-bottom: 0.6rem }
.year-picker { display: flex; align-items: center; margin-left: -0.6rem }
h2 { margin: 0; font: 700 1.5rem var(--serif); font-variant-numeric: lining-nums tabular-nums }
.figures { display: flex; flex: 1 1 auto; flex-wrap: wrap; gap: 0.35rem; margin: 0; padding: 0; list-style: none }
.figures li { margin: 0; padding: 0.1rem 0.65rem; border-radius: 1rem; background: var(--wash); font-size: 0.85rem }
.figures b { color: var(--ink) }
.panel { margin: 0; padding: 0 }
.hint { margin: 0; color: var(--muted-foreground); font: italic 1rem var(--serif) }

@media print {
  .hint, .layouts, button { display: none }
  .year-picker { margin: 0 }
}
