/* The steel lip of the stick. */
.tray { padding: 5px; border-radius: 6px; background: linear-gradient(#b9bec3, #868c92) }

.picked { flex-wrap: nowrap; align-items: center; min-height: 2.25rem }
.picks { display: flex; flex-wrap: wrap; gap: 0.35rem; min-height: 0; margin: 0; padding: 0 }
.picks :global(li) { gap: 0.15rem; margin: 0; padding: 0 0.35rem 0 0.1rem }
.pick-word { font: 1.15rem var(--font-type) }
.used { color: var(--muted-foreground); text-decoration: line-through }
.picks button { display: grid; padding: 0.3rem; color: var(--muted-foreground) }

footer { display: flex; flex-wrap: wrap; gap: 0.5rem 1rem; align-items: center; justify-content: space-between }
footer > div { flex: 1 1 16rem }
.verdict { font-weight: 600 }
.worth { min-height: 1.5em; font-size: 0.875rem }
