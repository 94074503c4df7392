.no-results { display: grid; justify-items: center; gap: 0.5rem; padding-block: 3rem; text-align: center; }
.no-results > :global(svg) { width: 4rem; height: 4rem; color: var(--kraft); stroke-width: 1.2; }
h2 { font-size: 1.4rem; }
p { max-width: 32rem; color: var(--muted-foreground); }
