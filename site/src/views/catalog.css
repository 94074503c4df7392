.catalog { display: grid; grid-template-columns: minmax(0, 1fr); gap: 0.5rem; }
.carton { display: flex; align-items: center; gap: 0.7rem; }
.ruled-out :global(.glyph) { filter: grayscale(1); opacity: 0.5; }
.two-lines { display: grid; justify-items: start; }
.two-lines small { color: var(--muted-foreground); font-size: 0.8rem; font-weight: 400; }
.outcome { font-weight: 600; }
.two-lines .link { font-size: 0.8rem; }
.footnote { max-width: 48rem; margin-top: 0.3rem; color: var(--muted-foreground); font-size: 0.8rem; }

/* On a phone, a row is two lines: the carton and its result, and then its figures. */
@media (width < 40rem) {
  .catalog :global(thead) { display: none; }
  .catalog :global(:is(table, tbody)) { display: block; width: 100%; min-width: 0; }

  .catalog :global(tbody tr) {
    display: grid;
    grid-template-columns: minmax(0, 1fr) auto;
    align-items: center;
    padding-block: 0.3rem;
    border-top: 1px solid var(--border);
  }

  .catalog :global(td) { display: block; height: auto; padding: 0; border: 0; box-shadow: none; }
  .catalog :global(td:nth-child(2)) { grid-area: 2 / 1; padding-inline-start: 3.7rem; }
  .catalog :global(td:nth-child(4)) { font-size: 0.8rem; }
}

@media print {
  .catalog { display: none; }
}
