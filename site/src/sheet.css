.sheet {
  --credit: 8.5rem;
  padding: clamp(1rem, 3vw, 2.5rem);
  border-radius: 2px;
  background: var(--paper);
  box-shadow: 0 1px 2px #0003, 0 6px 18px #0002;
  color: var(--ink);
}

h2, .progress { margin-inline-end: var(--credit); font-family: var(--font-type); text-align: center }
h2 {
  margin-block-end: 1rem;
  padding-block-end: 0.75rem;
  border-bottom: 3px double #a5321b;
  color: #a5321b;
  font-size: 1.25rem;
  font-weight: 400;
  letter-spacing: 0.14em;
  text-transform: uppercase;
}
.progress { padding-top: 1rem; color: #6a5c4c; font-size: 1rem; font-style: italic }

ol { margin: 0; padding: 0; list-style: none }
li { display: grid; grid-template-columns: minmax(0, 1fr) var(--credit); align-items: center; margin: 0 }
.credit { display: flex; gap: 0.35em; justify-content: end; padding-inline-start: 0.75rem; color: #6a5c4c }
.credit span { overflow: hidden; text-overflow: ellipsis; white-space: nowrap }

@media (prefers-reduced-motion: no-preference) {
  li:last-child { animation: impress 0.6s ease-out }
}
@keyframes impress { from { opacity: 0; filter: blur(3px); scale: 1.03 } }

@media (width < 40rem) { .sheet { --credit: 4.75rem } }
@media print { .sheet { background: none; box-shadow: none } h2 { break-after: avoid } }
