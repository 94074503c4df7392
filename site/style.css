@import "stet/look";

@palette { color: #1f6b4f; gray: warm }

:root {
  --radius: 0.5rem;
  --font-size: 15px;
  --paper: light-dark(#f5efe3, #171512);
  --sheet: light-dark(#fffdf9, #211e1a);
  --background: var(--sheet);
  --ink: #2a2118;
  --kraft-light: #e2bd88;
  --kraft: #cda064;
  --kraft-dark: #b08147;
}

html, body { background: var(--paper); }
h2, h3, p { margin: 0; }
h2 { font-size: 1.15rem; }

.page { max-width: 90rem; margin-inline: auto; padding: 1rem 1.5rem 3rem; }

.masthead { display: flex; align-items: center; gap: 0.8rem; margin-bottom: 1rem; }
.masthead hgroup { flex: 1; margin: 0; }
.masthead h1 { margin: 0; font-size: 1.35rem; line-height: 1.2; }
.masthead p { margin: 0; color: var(--muted-foreground); font-size: 0.9rem; }

.logo {
  display: grid;
  place-items: center;
  flex: none;
  width: 2.8rem;
  height: 2.8rem;
  border-radius: 0.7rem;
  background: var(--kraft);
  color: var(--ink);
}

.logo svg { width: 1.7rem; height: 1.7rem; }

.workspace {
  display: grid;
  grid-template-columns: 25.5rem minmax(0, 1fr);
  align-items: start;
  gap: 1rem;
}

.results { display: grid; grid-template-columns: minmax(0, 1fr); gap: 1rem; }

.panel {
  padding: 1rem 1.1rem;
  border: 1px solid var(--border);
  border-radius: 0.8rem;
  background: var(--sheet);
}

/* Fields that share a row. */
.fields { display: grid; grid-auto-columns: minmax(0, 1fr); grid-auto-flow: column; align-items: start; gap: 0.6rem; }
.fields input { width: 100%; min-width: 0; }

@media (width < 62rem) {
  .workspace { grid-template-columns: minmax(0, 1fr); }
}

@media (width < 40rem) {
  .page { padding-inline: 0.6rem; }
  .panel { padding-inline: 0.8rem; }
  .masthead p { display: none; }
  .masthead h1 { font-size: 1.1rem; }
}

@media print {
  :root { --paper: white; print-color-adjust: exact; }
  .masthead, .workspace > .order { display: none; }
  .workspace { display: block; }
  .page, .panel { padding: 0; border: 0; }
}
