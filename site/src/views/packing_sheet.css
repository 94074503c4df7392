.sheet {
  display: grid;
  grid-template-columns: minmax(0, 5fr) minmax(0, 6fr);
  align-items: start;
  gap: 1.5rem;
}

.overview { position: sticky; top: 1rem; display: grid; gap: 0.6rem; }
header { display: flex; align-items: center; justify-content: space-between; }
hgroup { margin: 0; }
h3 { font-size: 1.05rem; overflow-wrap: anywhere; }
.size { margin: 0; color: var(--muted-foreground); font-size: 0.85rem; }

.layers, .instructions { margin: 0; padding: 0; list-style: none; }
.layers { display: grid; gap: 0.6rem; }

.layer {
  display: grid;
  grid-template-columns: minmax(0, 1fr) minmax(0, 1fr);
  gap: 0.9rem;
  margin: 0;
  padding: 0.6rem 0.7rem 0.7rem;
  border: 1px solid var(--border);
  border-radius: 0.6rem;
  break-inside: avoid;
}

h4 { margin: 0 0 0.3rem; font-size: 0.95rem; }
h4 small { color: var(--muted-foreground); font-weight: 400; }
.picture :global(.plan) { width: 100%; max-height: 15rem; }

.instructions { display: grid; align-content: center; gap: 0.3rem; font-size: 0.9rem; line-height: 1.25; }
.instructions li { display: flex; align-items: center; gap: 0.5rem; margin: 0; }
.instructions b { font-weight: 600; overflow-wrap: anywhere; }
.instructions small { display: block; color: var(--muted-foreground); font-size: 0.78rem; }
.padding { margin: 0; font-size: 0.78rem; }

.bill { display: grid; grid-template-columns: auto 1fr auto; gap: 0.25rem 0.6rem; font-size: 0.85rem; }
.bill p { grid-column: 1 / -1; font-weight: 600; }
.gauge { display: grid; grid-column: 1 / -1; grid-template-columns: subgrid; align-items: center; }
.gauge:not(.counts) { color: var(--muted-foreground); }
.gauge b { font-weight: 600; text-align: end; }
.track { height: 0.5rem; border-radius: 1rem; background: var(--muted); }
.bar { display: block; height: 100%; border-radius: inherit; background: var(--kraft); }
.counts .bar { background: var(--primary); }

@container (width < 46rem) {
  .sheet { grid-template-columns: minmax(0, 1fr); }
  .overview { position: static; }
}

@media print {
  header button { display: none; }
  .sheet { grid-template-columns: minmax(0, 1fr); }
  .overview { position: static; }
}
