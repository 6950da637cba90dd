.overview { display: grid; grid-template-columns: minmax(0, 1fr) 23rem; gap: 1rem; align-items: start; }
.overview > header { grid-column: 1 / -1; }

.headline strong { color: var(--late-text); }

.map-card { display: grid; grid-template-columns: minmax(0, 1fr); gap: .75rem; }
.side-column { display: grid; gap: 1rem; }

/* Someone who's walking the round has a phone, and needs the list before the map. */
@media (max-width: 66rem) {
  .overview { grid-template-columns: minmax(0, 1fr); }
  .map-card { order: 1; }
}

/* On paper, this screen is the round's checklist. */
@media print {
  .overview { display: block; }
  .map-card { display: none; }
}
