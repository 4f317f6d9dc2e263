.clauses { display: grid; grid-template-columns: minmax(0, 1fr); gap: 0.4rem; padding: 0.75rem 1.25rem; border-top: 1px solid var(--rule) }
.clause { display: grid; grid-template-columns: 6rem minmax(0, 1fr); align-items: center; gap: 0.4rem }
.lead { font: italic 1.05rem/1.1 var(--serif) }
.menus { display: flex; align-items: center; gap: 0.3rem }

.menus :global(select), .menus :global(input) {
  flex: 1 1 0;
  width: 0;
  min-width: 0;
  min-height: 2.1rem;
  padding-block: 0;
  border-color: color-mix(in srgb, var(--ink) 40%, var(--rule));
  background-color: var(--wash);
}

.menus :global(input[type="number"]) { flex: 0 0 4.2rem }

.wordy { display: flex; flex-wrap: wrap; row-gap: 0.2rem }
.wordy .lead { flex: 0 0 6rem }
.wordy .menus, .wordy .menus :global(select) { flex: auto; width: auto; min-width: 0 }

.weekdays { display: flex; flex: 1; gap: 0.2rem }
.weekdays button { flex: 1; min-width: 0; padding-inline: 0 }
.weekdays [aria-pressed="true"] { border-color: var(--ink); background: var(--ink); color: var(--sheet) }
