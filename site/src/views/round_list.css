.round { display: grid; gap: .6rem; outline: none; }
.round h2, .round p { margin: 0; }
.heading { display: flex; align-items: center; justify-content: space-between; margin-bottom: -.5rem; }
.printed-date { display: none; }
.summary { color: var(--muted-foreground); font-size: .88rem; }
.round progress { width: 100%; }

.finished {
  display: flex;
  align-items: center;
  gap: .5rem;
  padding: .55rem .75rem;
  border-radius: var(--radius);
  background: color-mix(in srgb, var(--fresh) 13%, var(--card));
  color: var(--primary-text);
  font-weight: 600;
}

.stops { margin: 0; padding: 0; list-style: none; }
.stop { display: flex; align-items: center; gap: .7rem; margin: 0; padding-block: .6rem; break-inside: avoid; }
.stop + .stop { border-top: 1px solid var(--border); }

.what { flex: 1; display: grid; min-width: 0; line-height: 1.35; overflow-wrap: anywhere; }
.what b { font-weight: 600; }
.what small { font-size: .75rem; }
.longer { white-space: nowrap; }
.done b { color: var(--muted-foreground); font-weight: 400; }

.time { gap: .2rem; margin-inline-end: -.5rem; padding-inline: .5rem .25rem; font-weight: 600; font-variant-numeric: tabular-nums; white-space: nowrap; }

.tick {
  flex: none;
  display: grid;
  place-items: center;
  width: 2rem;
  height: 2rem;
  min-height: 0;
  padding: 0;
  border: 2px solid var(--input);
  border-radius: 50%;
  color: color-mix(in srgb, var(--input) 55%, transparent);
  transition: background-color .2s, color .2s, border-color .2s;
}
.waiting .tick { border-style: dashed; }
.tick:hover { border-color: var(--fresh); color: var(--fresh); }
.tick[aria-pressed="true"] { border-color: var(--fresh); background: var(--fresh); color: white; cursor: default; }

.round .person { display: flex; align-items: center; gap: .7rem; font-size: .85rem; white-space: nowrap; }
.person input { flex: 1; min-width: 0; }

@media print {
  .round progress, .heading button, .time :global(svg) { display: none; }
  .printed-date { display: block; }
  .person input::placeholder { color: transparent; }
  .tick:not([aria-pressed="true"]) { color: transparent; }
}
