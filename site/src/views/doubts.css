.doubts {
  display: flex;
  flex-wrap: wrap;
  align-items: center;
  gap: 0.3rem 0.8rem;
  padding: 0.35rem 0.4rem 0.35rem 0.8rem;
  border-radius: 0.6rem;
  background: var(--muted);
  font-size: 0.9rem;
}

.promising { background: light-dark(#fcefcf, #3d3014); }
p { flex: 1 1 14rem; }
progress { width: 8rem; }
button { background: var(--sheet); box-shadow: 0 0 0 1px var(--border); }
