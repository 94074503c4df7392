.parcel { display: grid; grid-template-columns: minmax(0, 1fr); gap: 0.6rem; }
.parcel + .parcel { margin-top: 1.5rem; }

header, .figures, .picks { display: flex; flex-wrap: wrap; align-items: baseline; gap: 0.3rem 1.1rem; }
header { justify-content: space-between; padding: 0.45rem 0.8rem; border-radius: 0.6rem; background: var(--muted); }
h3, .figures b { font-size: 1.15rem; }
.figures span { color: var(--muted-foreground); font-size: 0.9rem; }

.picks { margin: 0; padding: 0; list-style: none; font-size: 0.9rem; }
.picks::before { content: "Pick"; font-weight: 600; }
.picks li { margin: 0; overflow-wrap: anywhere; }

@media print {
  .parcel { display: block; }
  .parcel + .parcel { margin-top: 0; break-before: page; }
  .picks { margin-block: 0.6rem; }
}
