section { display: grid; gap: 0.75rem; margin: 0.5rem 0 0 }
section > * { margin: 0 }
header { display: flex; flex-wrap: wrap; gap: 0.5rem 1rem; align-items: center; justify-content: space-between }
textarea { width: 100%; max-height: 14rem; font: 1.1rem/1.5 var(--font-type) }
figure { display: grid; gap: 0.4rem; margin: 0.5rem 0 0 }

.numbers { display: grid; grid-template-columns: repeat(auto-fit, minmax(8.5rem, 1fr)); gap: 0.75rem }

.sorts { display: grid; grid-template-columns: repeat(auto-fill, minmax(9.5rem, 1fr)); gap: 0.5rem }
.sort {
  display: grid;
  grid-template-columns: 1.75rem 1fr 1fr;
  gap: 0.35rem;
  align-content: start;
  align-items: end;
  padding: 0.35rem 0.5rem 0.5rem;
  border-radius: var(--radius);
  background: var(--muted);
}
.sort b { font: 1.9rem/1.2 var(--font-type); text-align: center }
.sort label { gap: 0; color: var(--muted-foreground); font-size: 0.75rem; text-align: center }
.sort input { width: 100%; min-width: 0; padding-inline: 0; font-size: 1rem; text-align: center }
/* This is where Stet puts the reason that a number was refused. */
.sort > :global(:not(b, label)) { grid-column: 1 / -1; order: 1 }
