section { padding: 0.6rem 1.25rem; background: var(--sheet) }
header { display: flex; align-items: center; justify-content: space-between; min-height: 2.25rem }
.tree { max-height: 15rem; margin-inline: -0.5rem }
.dot { margin-right: 0.15rem }
