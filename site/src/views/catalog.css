.catalog { display: grid; grid-template-columns: minmax(0, 1fr); gap: 0.5rem; }
.carton { display: flex; align-items: center; gap: 0.7rem; }
.ruled-out :global(.glyph) { filter: grayscale(1); opacity: 0.5; }
.two-lines { display: grid; justify-items: start; }
.two-lines small { color: var(--muted-foreground); font-size: 0.8rem; font-weight: 400; }
.outcome { font-weight: 600; }
.two-lines .link { font-size: 0.8rem; }
