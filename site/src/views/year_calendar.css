.months { display: grid; grid-template-columns: repeat(var(--across, 1), minmax(0, 1fr)); gap: 0.6rem }
@container (min-width: 28rem) { .months { --across: 2 } }
@container (min-width: 40rem) { .months { --across: 3 } }
@container (min-width: 51rem) { .months { --across: 4 } }

.month { break-inside: avoid; padding: 0.5rem 0.5rem 0.25rem; border: 1px solid var(--rule); border-radius: 0.7rem; background: var(--sheet) }
h3 { margin: 0 0.35rem 0.15rem; font: 700 1rem/1.2 var(--serif) }

.initials, .days { display: grid; grid-template-columns: repeat(7, minmax(0, 1fr)); text-align: center }
.initials { color: var(--muted-foreground); font-size: 0.65rem }

.days { --row: clamp(1.7rem, 3.1vh, 2.4rem); position: relative; grid-auto-rows: var(--row) }
@container (max-width: 28rem) { .days { --row: 2.6rem } }
@media print { .days { --row: 1.5rem } }

.day {
  display: flex;
  flex-direction: column;
  align-items: center;
  justify-content: end;
  gap: 0;
  min-height: 0;
  padding: 0;
  border-radius: 0.4rem;
  font-size: calc(0.4rem + var(--row) * 0.21);
  font-variant-numeric: tabular-nums;
  cursor: pointer;
}

.weekend { color: light-dark(#7d756a, #948c80) }
.day:hover { background: var(--wash) }
.day.holiday, .face.holiday { background: var(--holiday); color: var(--foreground) }
.day[aria-current="date"] { box-shadow: inset 0 0 0 1.5px var(--foreground); font-weight: 700 }
.day[aria-expanded="true"] { outline: 2px solid var(--ink); outline-offset: 1px }

.face {
  display: grid;
  flex: none;
  place-content: center;
  width: calc(var(--row) - 0.4rem);
  height: calc(var(--row) - 0.4rem);
  border-radius: 50%;
  line-height: 1;
}

/* A day that's in is filled and one that's out is hollow, so the marks don't depend on color. */
.face[data-mark] { background: var(--ink); color: var(--sheet); font-weight: 700 }
.face[data-mark="arrived"] { box-shadow: 0 0 0 2.5px color-mix(in srgb, var(--ink) 35%, transparent) }
.face[data-mark="clamped"] { border-radius: 15% }
.face[data-mark="by_hand"] { border-radius: 50% 50% 50% 0 }

.face[data-mark="left"], .face[data-mark="skipped"] {
  border: 1.5px dashed var(--ink);
  background: none;
  color: var(--ink);
  font-weight: 400;
}

.face[data-mark="skipped"] {
  border-style: solid;
  background: linear-gradient(135deg, transparent 47%, color-mix(in srgb, var(--ink) 55%, transparent) 48% 52%, transparent 53%);
}

.dots { display: flex; align-items: center; gap: 1px; height: 0.33rem }
.dot { width: 0.28rem; height: 0.28rem }

.legend {
  --row: 1.25rem;
  display: flex;
  flex-wrap: wrap;
  gap: 0.25rem 1rem;
  margin: 0.7rem 0 0;
  padding: 0;
  color: var(--muted-foreground);
  font-size: 0.78rem;
}

.legend li { display: flex; align-items: center; gap: 0.35rem; margin: 0 }
.legend .holiday { border-radius: 0.2rem }
.legend .dot { background: currentColor }
