.case {
  display: grid;
  grid-template-columns: repeat(9, 1fr);
  gap: 3px;
  margin: 0;
  padding: 6px;
  border-radius: var(--radius);
  background: #6b4726;
  list-style: none;
}

/* A compartment is filled as high as the share of its letter that's left. */
.compartment {
  --metal: #dfe2e4;
  --bare: #f3e3c6;
  position: relative;
  display: grid;
  padding-block: 0.1rem 0.15rem;
  border-radius: 2px;
  background: linear-gradient(to top, var(--metal) var(--filled), var(--bare) var(--filled));
  color: #221c18;
  text-align: center;
}
.compartment[data-stock=short] { --metal: #f0a92e; --bare: #ffe6a8 }
.compartment[data-stock=out] { --bare: #9c2a15; color: #fff }
.compartment[data-stock=never_cast] { --bare: #55371c; color: #cdb190 }
.compartment[role=button] { cursor: pointer }
.compartment:focus-visible { z-index: 1; outline: 3px solid #1f4e8c; outline-offset: -1px; box-shadow: 0 0 0 4px #fff }
.compartment b { font: 1.45rem/1.15 var(--font-type) }
.left { font-size: 0.7rem; font-variant-numeric: tabular-nums }

.wanted {
  position: absolute;
  inset: -3px -3px auto auto;
  z-index: 1;
  min-width: 1rem;
  border-radius: 1rem;
  background: #1f4e8c;
  color: #fff;
  font: 600 0.68rem/1rem var(--font-sans);
}
.wanted.over { background: #fff; color: #9c2a15; outline: 2px solid #9c2a15 }

.shortages { --gap: 0.4rem; min-height: 1.6rem; font-size: 0.875rem }
.shortages .badge { white-space: normal }
