.overview { display: grid; grid-template-columns: minmax(0, 1fr) 23rem; gap: 1rem; align-items: start; }
.overview > header { grid-column: 1 / -1; }

.headline { overflow-wrap: anywhere; }
.headline strong { color: var(--late-text); }

.map-card { display: grid; grid-template-columns: minmax(0, 1fr); gap: .5rem; }
.map-heading { display: flex; flex-wrap: wrap; align-items: center; gap: .25rem .6rem; }
.map-heading h2 { flex: 1 1 12rem; margin: 0; }
.map-heading label { flex: 0 1 20rem; display: flex; align-items: center; gap: .5rem; white-space: nowrap; }
.map-heading input { flex: 1; min-width: 0; }
.map-heading small { color: var(--muted-foreground); font-size: .75rem; }

/* The button keeps its room, so that the slider doesn't move while it's being dragged. */
.unneeded { visibility: hidden; }

.side-column { display: grid; gap: 1rem; }

/* Someone who's walking the round has a phone, and needs the list before the map. */
@media (max-width: 66rem) {
  .overview { grid-template-columns: minmax(0, 1fr); }
  .map-card { order: 1; }
}

/* On paper, this screen is the round's checklist. */
@media print {
  .overview { display: block; }
  .side-column { margin-top: 1rem; }
  .map-card { display: none; }
}
