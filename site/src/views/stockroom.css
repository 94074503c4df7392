.stockroom { width: min(30rem, 100vw); max-width: none; }
header { display: flex; align-items: center; justify-content: space-between; }
section { display: grid; gap: 0.5rem; margin-top: 1rem; }
h3 { font-size: 1rem; }
p { font-size: 0.85rem; }

ul { margin: 0; padding: 0; list-style: none; outline: none; }
li { display: flex; align-items: center; gap: 0.6rem; margin: 0; border-top: 1px solid var(--border); }
li div { display: grid; flex: 1; line-height: 1.3; overflow-wrap: anywhere; }
small { color: var(--muted-foreground); font-size: 0.8rem; }
.unstocked div, .unstocked :global(.glyph) { filter: grayscale(1); opacity: 0.55; }
