.glyph { flex: none; width: 3rem; height: 3rem; }
.lid { fill: var(--kraft-light); }
.near { fill: var(--kraft); }
.side { fill: var(--kraft-dark); }
.tape { fill: #f6e7c6; }
