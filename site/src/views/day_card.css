article {
  display: grid;
  gap: 0.7rem;
  width: min(22rem, 100vw - 1.5rem);
  max-height: calc(var(--available-height) - 1rem);
  overflow-y: auto;
  padding: 0.7rem 0.8rem;
  font-size: 0.92rem;
  overflow-wrap: anywhere;
}

p, h3, ol, li { margin: 0 }
header, footer { display: flex; align-items: start; justify-content: space-between; gap: 0.5rem }
h3 { font: 700 1.2rem/1.2 var(--serif) }
footer { padding-top: 0.6rem; border-top: 1px solid var(--rule); font-size: 0.82rem }
footer button { font-size: inherit }

.day-kind, .others { color: var(--muted-foreground); font-size: 0.82rem }
.others { display: flex; flex-wrap: wrap; align-items: center; gap: 0.35rem }
.others button { border-radius: 1rem }

.reasons { display: grid; gap: 0.6rem }
.verdict { display: flex; align-items: center; gap: 0.45rem; padding: 0.4rem 0.6rem; border-radius: 0.5rem; background: var(--muted); font-weight: 700 }
.verdict.is-in { background: var(--ink); color: var(--sheet) }

/* A story's steps are beads on a thread. */
ol { padding: 0 0 0 1.05rem; list-style: none }
li { position: relative; padding-left: 1rem }
li:not(:last-child) { padding-bottom: 0.4rem }
li::before, li:not(:last-child)::after { content: ""; position: absolute; top: 0.45rem; background: var(--ink) }
li::before { left: -3px; width: 7px; height: 7px; border-radius: 50% }
li::after { left: 0; width: 1px; height: 100% }
