.office { width: min(25rem, 100vw); background: var(--sheet) }

/* The calendar stays readable behind the sheet, since each change shows there at once. */
.office::backdrop { background: rgb(0 0 0 / 12%); backdrop-filter: none }

.stack { --gap: 0.6rem }
header, li { display: flex; align-items: center; justify-content: space-between; gap: 0.5rem; margin: 0; overflow-wrap: anywhere }
h3.eyebrow { margin-top: 0.5rem }
ul { display: grid; gap: 0.2rem; margin: 0; padding: 0; outline: none }
ul:not(:has(li)) { display: none }
form { gap: 0.6rem }
.pair { display: grid; grid-template-columns: repeat(2, minmax(0, 1fr)); align-items: center; gap: 0.5rem }
