.order { display: flex; flex-direction: column; gap: 0.8rem; }
header { display: flex; align-items: center; gap: 0.25rem; }
h2 { margin-inline-end: auto; }

.samples { display: flex; flex-wrap: wrap; gap: 0.35rem; }
.samples button { border-radius: 1rem; }

.samples button[aria-pressed="true"] {
  border-color: var(--primary);
  background: var(--primary);
  color: var(--primary-foreground);
}

.adding { display: flex; gap: 0.4rem; }
.adding :global(input) { flex: 1; min-width: 0; }

.lines { margin: 0; padding: 0; list-style: none; outline: none; }

.line {
  display: flex;
  align-items: center;
  gap: 0.6rem;
  margin: 0;
  padding-block: 0.45rem;
  border-top: 1px solid var(--border);
}

.about { display: grid; justify-content: stretch; gap: 0; flex: 1; min-width: 0; text-align: start; }
.title { display: flex; flex-wrap: wrap; align-items: center; gap: 0 0.35rem; }
.name { font-weight: 600; overflow-wrap: anywhere; }
.pencil { width: 0.8rem; height: 0.8rem; color: var(--muted-foreground); opacity: 0.45; }
.about:hover .pencil { color: var(--primary-text); opacity: 1; }
.about small { display: flex; align-items: center; gap: 0.4rem; color: var(--muted-foreground); font-size: 0.8rem; }
.stepper { display: flex; align-items: center; margin-inline-end: -0.4rem; }
.remove { color: var(--muted-foreground); }
.quantity { min-width: 1.3rem; font-weight: 600; text-align: center; }

.totals {
  display: flex;
  justify-content: space-between;
  margin: -0.8rem 0 0;
  padding-top: 0.7rem;
  border-top: 2px solid var(--foreground);
  font-weight: 600;
}
