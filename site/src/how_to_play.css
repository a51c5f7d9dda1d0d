.steps { display: grid; grid-template-columns: repeat(auto-fit, minmax(min(var(--step-width, 17rem), 100%), 1fr)); gap: 1.25rem; margin: 0; padding: 0; counter-reset: step; list-style: none }
li { position: relative; margin: 0; padding-inline-start: 2.5rem; color: var(--muted-foreground); counter-increment: step }
li::before {
  content: counter(step);
  position: absolute;
  inset: 0 auto auto 0;
  width: 1.7rem;
  border-radius: 3px;
  background: #cdd1d5;
  box-shadow: 0 2px 0 #868c92;
  color: #1d2024;
  font: 1.5rem/2.2rem var(--font-type);
  text-align: center;
}
b { display: block; color: var(--foreground) }
