input[type=search] { flex: 1 1 11rem; width: auto; min-width: 0 }
.filter { font-size: 0.875rem; font-weight: 400; white-space: nowrap }

.shelves { display: grid; align-content: start; max-height: min(27rem, 55vh); overflow-y: auto }
.shelf { display: grid; grid-template-columns: 3.25rem minmax(0, 1fr); padding-block: 0.3rem; border-top: 1px solid var(--border) }
.shelf > small { padding-top: 0.4rem; color: var(--muted-foreground); font-size: 0.75rem }
.left-out { padding-block: 0.5rem; font-size: 0.875rem }
.shelf > div { display: flex; flex-wrap: wrap; gap: 0.25rem }

.word {
  display: inline-flex;
  gap: 0.25rem;
  align-items: baseline;
  width: auto;
  padding: 0.1rem 0.45rem;
  border: 1px solid transparent;
  border-radius: 4px;
  background: var(--muted);
  color: var(--foreground);
  font: 1.1rem/1.35 var(--font-type);
}
.word small { color: inherit; font: 0.68rem var(--font-sans); opacity: 0.75 }
button.word:enabled:hover { border-color: var(--foreground) }
.finishes { border-color: light-dark(#2c7a4b, #6fcf97); background: light-dark(#e2f4e7, #17382a) }
.evenly { background: light-dark(#23683f, #7ddba4); color: light-dark(#fff, #0d2417) }
.lacking { border: 1px dashed var(--border); background: none; color: var(--muted-foreground) }
.lacking u { color: light-dark(#c02f10, #ff9d8a); text-underline-offset: 0.2em }
button.used > span, span.used { text-decoration: line-through }

.legend { display: flex; flex-wrap: wrap; gap: 0.35rem; padding-top: 0.5rem; border-top: 1px solid var(--border) }
.legend .word { font: 0.75rem/1.5 var(--font-sans) }

@media (pointer: coarse) { button.word { padding: 0.35rem 0.55rem } }
