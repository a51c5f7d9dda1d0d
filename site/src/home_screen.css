.shops { display: grid; grid-template-columns: repeat(auto-fill, minmax(min(18rem, 100%), 1fr)); gap: 1rem; padding: 0; list-style: none }
.shops:empty { display: none }
.shops li { display: grid; margin: 0 }
.card { display: grid; gap: 0.5rem; align-content: start; color: inherit; text-decoration: none; overflow-wrap: anywhere }
.card:hover { border-color: var(--primary) }
.card > * { margin: 0 }
.card h2 { font: 700 1.3rem var(--font-heading) }
