.halves {
  display: grid;
  grid-template-columns: repeat(auto-fit, minmax(min(18rem, 100%), 1fr));
  gap: 1rem 2.5rem;
}

h3 {
  margin: 0 0 0.6rem;
  color: var(--muted-foreground);
  font: 600 0.9rem var(--font-sans);
  letter-spacing: 0;
}

ul { margin: 0; padding: 0; list-style: none; }

.periods { display: grid; gap: 0.375rem; }
.periods li { margin: 0; }

.periods button {
  display: flex;
  justify-content: space-between;
  width: 100%;
  padding: 0.45rem 0.75rem;
  border-radius: 6px;
  background: color-mix(in oklab, var(--sun) 22%, transparent);
  font-variant-numeric: tabular-nums;
}

.periods button:hover { background: color-mix(in oklab, var(--sun) 40%, transparent); }

/* A name only wraps once the bars are down to a fifth of the width. */
.shares {
  display: grid;
  grid-template-columns: minmax(0, max-content) minmax(20%, 1fr) max-content;
  gap: 0.4rem 0.75rem;
}

.shares li {
  display: grid;
  grid-column: 1 / -1;
  grid-template-columns: subgrid;
  align-items: center;
  margin: 0;
}

.obstacle { overflow-wrap: anywhere; }
.bar { height: 0.75rem; border-radius: 3px; background: var(--tone); }
.number { text-align: end; }

@media print { .controls { display: none; } }
