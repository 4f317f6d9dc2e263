.stack { --gap: 0.6rem }
.ledger { background: var(--sheet) }
.date { font-weight: 700 }
.unlisted { color: var(--muted-foreground); font-weight: 400 }
.outcome { padding: 0.15rem 0.6rem; border-radius: 1rem; background: var(--ink); color: var(--sheet); font-size: 0.8rem }
.outcome[data-outcome="As planned"] { background: var(--wash); color: var(--foreground) }
.outcome[data-outcome="Skipped"] { background: none; color: var(--ink); box-shadow: inset 0 0 0 1px }
