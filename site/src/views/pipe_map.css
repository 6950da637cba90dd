.map-frame { container: map / inline-size; }

/* The outlets' names always have their room, and the pipes share whatever is left. */
.map {
  --supply: 3rem;
  --ending: 11.5rem;
  --widest-header: 6px;
  --column: calc((100cqw - var(--supply) - var(--ending)) / var(--columns));
  --header: min(var(--widest-header), var(--column) / 2);
  display: flex;
  align-items: center;
}

.supply {
  flex: none;
  display: grid;
  place-items: center;
  width: var(--supply);
  padding-block: .6rem;
  border-radius: .75rem;
  background: var(--fresh);
  color: white;
}
.supply small { color: inherit; font-size: .68rem; font-weight: 600; }

.branches { flex: 1; min-width: 0; margin: 0; padding: 0; list-style: none; }
.branch { position: relative; display: flex; align-items: center; margin: 0; }

/* The upright that joins a pipe's branches is its far end, so it has the color of the water there. */
.branch::before {
  content: "";
  position: absolute;
  z-index: 1;
  inset-block: 0;
  left: calc(var(--header) / -2);
  width: var(--header);
  background: var(--water);
  transition: background-color .4s, opacity .2s;
}
.branch:first-child::before { top: calc(50% - 8px); border-radius: 3px 3px 0 0; }
.branch:last-child::before { bottom: calc(50% - 8px); border-radius: 0 0 3px 3px; }

.section {
  flex: none;
  display: flex;
  align-items: center;
  gap: 0;
  width: var(--column);
  min-height: 3.15rem;
  padding: 0;
  border-radius: .4rem;
  text-align: start;
  cursor: pointer;
  transition: opacity .2s;
}
.section.last { flex: 1; }
.faded > .section, .faded .branch::before { opacity: .35; transition-delay: .15s; }

.run { container: run / inline-size; position: relative; flex: 1; min-width: 0; }
.pipe-name, .water-age {
  position: absolute;
  inset-inline: .5rem .3rem;
  overflow: hidden;
  font-size: .75rem;
  line-height: 1.45;
  text-overflow: ellipsis;
  white-space: nowrap;
}
.pipe-name { bottom: 100%; font-weight: 600; }
.water-age { top: 100%; color: var(--muted-foreground); font-size: .7rem; }

.water { position: relative; display: flex; }
.water > span { flex-basis: 0; background: var(--water); transition: background-color .4s; }

/* A highlight along the top makes a flat bar read as a tube. */
.water::after {
  content: "";
  position: absolute;
  inset: 0;
  background: linear-gradient(#fff1, #fff6 28%, #fff0 55%, #0002);
}

.ending { flex: none; display: flex; align-items: center; gap: .55rem; width: var(--ending); }
.fitting {
  flex: none;
  display: grid;
  place-items: center;
  width: 2.1rem;
  height: 2.1rem;
  border: 3px solid var(--water-edge);
  border-radius: 50%;
  background: color-mix(in srgb, var(--water-edge) 14%, var(--card));
  transition: border-color .4s, background-color .4s;
}
.cap { flex: none; width: 2.1rem; height: 1.2rem; border-left: 5px solid var(--muted-foreground); }
.caption { display: grid; min-width: 0; padding-block: .3rem; line-height: 1.3; overflow-wrap: anywhere; white-space: normal; }
.caption b { font-size: .85rem; font-weight: 600; }

.legend { display: flex; flex-wrap: wrap; gap: .3rem 1rem; margin: 0; padding: 0; list-style: none; }
.legend li { display: flex; align-items: center; gap: .4rem; margin: 0; color: var(--muted-foreground); font-size: .78rem; }
.swatch { width: 1.4rem; height: .55rem; border-radius: 2px; background: var(--water); }

/* A phone has room for the outlets' names or the pipes', and the outlets matter more. */
@container map (width < 34rem) {
  .map { --supply: 1.6rem; --ending: 10.25rem; --widest-header: 4px; }
  .supply { border-radius: .45rem; }
  .supply small, .pipe-name, .water-age { position: absolute; width: 1px; overflow: hidden; clip-path: inset(50%); }
  .ending { gap: .4rem; }
}

/* Nor has a tall building's riser room for its labels. */
@container run (width < 3.25rem) {
  .pipe-name, .water-age { width: 1px; clip-path: inset(50%); }
}

@media print {
  .supply { border: 1px solid; background: none; color: inherit; }
}
