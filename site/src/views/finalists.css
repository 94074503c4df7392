.finalists { container-type: inline-size; display: grid; gap: 0.9rem; scroll-margin: 1rem; }
header { position: relative; }
hgroup { margin: 0; }
h2 { font-size: 1.6rem; line-height: 1.2; overflow-wrap: anywhere; }
.saving { margin: 0.15rem 0 0; color: var(--muted-foreground); }

/* It floats, so that nothing moves when it goes. */
.looking {
  position: absolute;
  inset: -1.75rem 0 auto auto;
  display: flex;
  align-items: center;
  gap: 0.4rem;
  font-size: 0.85rem;
}

.looking.shown { padding: 0.1rem 0.7rem; border: 1px solid var(--border); border-radius: 1rem; background: var(--sheet); }

.cards {
  display: grid;
  grid-template-columns: repeat(auto-fill, minmax(min(15.5rem, 100%), 1fr));
  gap: 0.6rem;
  padding: 0;
  border: 0;
  box-shadow: none;
  overflow: visible;
}

.cards :global([role="tab"]) {
  display: block;
  height: auto;
  margin: 0;
  padding: 0.5rem 0.75rem 0.65rem;
  border: 2px solid var(--border);
  border-radius: 0.7rem;
  box-shadow: none;
  color: var(--foreground);
  text-align: start;
  white-space: normal;
}

.cards :global([role="tab"]:hover) { border-color: var(--kraft); }

.cards :global([role="tab"][aria-selected="true"]) {
  border-color: var(--primary);
  background: color-mix(in oklab, var(--primary) 7%, transparent);
}

.has-split .cards :global([role="tab"]:first-child) { grid-column: 1 / -1; }
.shipment { display: flex; flex-wrap: wrap; align-items: center; gap: 0.3rem 1.4rem; }
.shipment .price { margin-inline-start: auto; }
.member { display: flex; align-items: center; gap: 0.5rem; }

.finalist {
  position: relative;
  display: grid;
  grid-template-columns: auto minmax(0, 1fr) auto;
  align-items: center;
  gap: 0.3rem 0.5rem;
}

.rank {
  position: absolute;
  top: -0.95rem;
  left: -1.2rem;
  display: grid;
  place-items: center;
  width: 1.5rem;
  height: 1.5rem;
  border-radius: 50%;
  background: var(--kraft-light);
  color: var(--ink);
  font-size: 0.8rem;
  font-weight: 700;
}

.rank.first { background: var(--primary); color: var(--primary-foreground); }

.identity, .price { display: grid; line-height: 1.25; }
.identity b, .price b { font-size: 1.1rem; overflow-wrap: anywhere; }
.price, .emptiness { text-align: end; }
small, .emptiness { color: var(--muted-foreground); font-size: 0.8rem; font-weight: 400; }

.thumbnails { display: flex; grid-column: 1 / 3; gap: 0.2rem; height: 2.3rem; }
.thumbnails :global(.plan) { min-width: 0; height: 100%; }
.emptiness { align-self: end; }

/* A printout is of the open carton or split alone. */
@media print {
  .finalists { display: block; }
  header, .cards, .finalists > :global(.doubts) { display: none; }
}
