.bar {
  display: flex;
  align-items: center;
  justify-content: space-between;
  gap: 0.5rem;
  min-height: 3.25rem;
  padding: 0.4rem 1.25rem;
  border-bottom: 1px solid var(--rule);
  background: var(--sheet);
}

h1 { display: flex; align-items: center; gap: 0.6rem; margin: 0; font: 700 1.25rem/1 var(--serif) }

main { display: grid; grid-template-columns: minmax(0, 1fr) }

/* Each half scrolls by itself, so that the calendar stays in sight while a clause is changed. */
@media screen and (min-width: 56rem) {
  .page { display: grid; grid-template-rows: auto minmax(0, 1fr); height: 100dvh }
  main { grid-template-columns: 25rem minmax(0, 1fr) }
  .workbench, .results { position: relative; overflow-y: auto }
  .workbench { border-right: 1px solid var(--rule); background: var(--sheet) }
  .results { padding-inline: 0.5rem }
}

/* On a phone, the readback goes above the clauses that it reads back. */
@media screen and (width < 56rem) {
  h1 { font-size: 1rem }
  .bar { padding-right: 0.75rem }
  .workbench, .results { display: contents }
  main :global(.editor) { order: 1; margin-bottom: 0.75rem; border-bottom: 1px solid var(--rule) }
  main :global(.year) { order: 2 }
}

@media print {
  .bar, .workbench { display: none }
  .page { print-color-adjust: exact }
}
