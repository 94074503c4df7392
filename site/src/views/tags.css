.tag {
  display: inline-grid;
  place-items: center;
  flex: none;
  min-width: 1.75em;
  height: 1.75em;
  border-radius: 0.4em;
  background: oklch(0.82 0.115 var(--hue));
  box-shadow: inset 0 -2px 0 rgb(0 0 0 / 0.14);
  color: var(--ink);
  font-size: 0.85em;
  font-weight: 700;
}

.mark {
  display: inline-flex;
  align-items: center;
  gap: 0.15em;
  font-size: 0.75rem;
  font-weight: 600;
  vertical-align: -0.15em;
  white-space: nowrap;
}

.upright { color: light-dark(#1f5c9e, #8dbcf2); }
.fragile { color: light-dark(#b3261e, #f59b94); }
