.product { flex: 1; }
small { margin-inline-start: 0.8rem; color: var(--muted-foreground); white-space: nowrap; }
