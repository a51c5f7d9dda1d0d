header { min-height: 2rem }
.queue { display: grid; gap: 0.6rem; margin: 0; padding: 0; list-style: none }
.queue:empty { display: none }
.queue p {
  display: flex;
  gap: 1rem;
  justify-content: space-between;
  margin-top: 0.2rem;
  color: var(--muted-foreground);
  font-size: 0.8rem;
}
.byline { color: var(--foreground); overflow-wrap: anywhere }
