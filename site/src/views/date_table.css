.stack {
  --gap: 0.6rem;
  --background: var(--sheet);
  padding: 0.75rem 1rem;
  border: 1px solid var(--rule);
  border-radius: 0.7rem;
  background: var(--sheet);
}

.date { font-weight: 700 }
.unlisted { color: var(--muted-foreground); font-weight: 400 }
.outcome { padding: 0.15rem 0.6rem; border-radius: 1rem; background: var(--ink); color: var(--sheet); font-size: 0.8rem }
.outcome[data-outcome="As planned"] { background: var(--wash); color: var(--foreground) }
.outcome[data-outcome="Skipped"] { background: none; color: var(--ink); box-shadow: inset 0 0 0 1px }
