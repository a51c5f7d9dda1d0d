@import "stet/look";

/* The build works out the site's colors from this one. `stet doc PAGE-PARTS.look` has the other settings, and the classes. */
@palette { color: #b23a22; gray: warm }

:root {
  --font-type: "Times New Roman", "Liberation Serif", Times, serif;
  --font-heading: "Iowan Old Style", Georgia, "Liberation Serif", serif;
  --radius: 6px;
  --paper: light-dark(#fbf5e6, #e9e0c9);
  --ink: #221c18;
}

.shell > header { padding-inline: max(clamp(0.75rem, 2vw, 1.5rem), 50% - 40.5rem) }
h1, h2, p { overflow-wrap: anywhere }  /* A name may have no spaces. */
h2 { font-family: var(--font-heading); font-size: 1.2rem }
.brand { font-family: var(--font-heading); font-size: 1.25rem }
.account { display: flex; gap: 0.5rem; align-items: center; color: inherit; text-decoration: none }

.unsaved:has(*) { width: 100%; max-width: 52rem; margin-inline: auto; padding: 1rem 1rem 0 }
.plan { max-width: 62rem }
.plan form { max-width: none }
.plan footer { position: sticky; bottom: 0; padding-block: 0.75rem; border-top: 1px solid var(--border); background: var(--background) }

.sign-in { width: 100%; max-width: 24rem; margin-inline: auto }
.signed-out { visibility: hidden }
.sign-in-again { width: 26rem; border: 0; background: none; box-shadow: none }
.sign-in-again[open] { display: grid; gap: 1rem }
.sign-in-again > .row { order: -1 }
.sign-in-again::backdrop { background: var(--background) }
fieldset[name=code] { display: contents }

/* A shop has the printer's own work on the bench, and what everyone shares on the wall. */
.shop { display: grid; gap: 1rem; width: 100%; max-width: 84rem; margin-inline: auto; padding: 1rem clamp(0.75rem, 2vw, 1.5rem) 3rem }
.floor { display: grid; grid-template-columns: minmax(0, 1fr) 26rem; gap: 1rem; align-items: start }
.bench, .wall { display: grid; grid-template-columns: minmax(0, 1fr); gap: 1rem }

.panel {
  --step-width: 20rem;
  display: grid;
  grid-template-columns: minmax(0, 1fr);
  gap: 0.6rem;
  padding: 0.85rem 1rem;
  border: 1px solid var(--border);
  border-radius: calc(var(--radius) * 1.5);
  background: var(--card);
}
.panel > header { display: flex; flex-wrap: wrap; gap: 0.5rem 1rem; align-items: center; justify-content: space-between }
.panel > header small { color: var(--muted-foreground) }
.shop :is(h1, p), .panel h2 { margin-block: 0 }
.panel h2 { font: 700 1.15rem var(--font-heading) }

.at-hand { display: flex; flex-wrap: wrap; gap: 0.25rem 1rem; align-items: center; justify-content: space-between; min-height: 3.25rem; padding-block: 0.5rem }

.standings :is(th, td) { padding-inline: 0.4rem; background: var(--card) }
.standings td.wrap { width: 100%; min-width: 0; overflow-wrap: anywhere }
.by-page { display: flex; flex-wrap: wrap; gap: 0 0.75rem; font-weight: 400; white-space: nowrap }

@media (width < 60rem) {
  .floor { grid-template-columns: minmax(0, 1fr) }
  .bench, .wall { display: contents }
  .sheet, .after-wall { order: 1 }
}
