@import "stet/look";

@palette { color: #0f6fae; gray: cool }

:root {
  --radius: .6rem;
  --fresh: light-dark(#1687cf, #2f9be0);
  --aging: light-dark(#58c4b6, #4fc3b3);
  --nearly-stale: #efc444;
  --stale: #ea7428;
  --very-stale: light-dark(#a11d3a, #d6365b);
  --unknown: light-dark(#9aa5b0, #6b7783);
  --late-text: light-dark(#b3341c, #ff9a7d);
  --due-text: light-dark(#7d5d00, #efc444);
}

/* Water that has stood too long is striped, so that it doesn't rest on color alone. */
[data-age] { --water: var(--water-edge); print-color-adjust: exact; }
[data-age="fresh"] { --water-edge: var(--fresh); }
[data-age="aging"] { --water-edge: var(--aging); }
[data-age="nearly_stale"] { --water-edge: var(--nearly-stale); }
[data-age="stale"] { --water-edge: var(--stale); }
[data-age="very_stale"] { --water-edge: var(--very-stale); }
[data-age="unknown"] { --water-edge: var(--unknown); }
[data-age$="stale"]:not([data-age="nearly_stale"]), [data-age="unknown"] {
  --water: repeating-linear-gradient(120deg, #fff0 0 6px, #fff5 6px 9px) var(--water-edge);
}

.standing { color: var(--muted-foreground); font-size: .78rem; font-weight: 400; }
.standing.due { color: var(--due-text); font-weight: 600; }
.standing.overdue { color: var(--late-text); font-weight: 600; }

.screen { display: grid; grid-template-columns: minmax(0, 1fr); gap: 1rem; align-content: start; width: 100%; max-width: 90rem; margin-inline: auto; padding: 1rem clamp(.75rem, 2vw, 1.5rem) 3rem; }
.shell > header { padding-inline: max(clamp(.75rem, 2vw, 1.5rem), (100% - 90rem) / 2 + 1.5rem); }

.hint { margin: 0; color: var(--muted-foreground); font-size: .8rem; }
.problem { margin: 0; color: var(--late-text); font-weight: 600; }

.screen-title { display: flex; flex-wrap: wrap; align-items: baseline; gap: .1rem 1.2rem; }
.screen-title h1 { margin: 0; overflow-wrap: anywhere; }
.screen-title p { margin: 0; color: var(--muted-foreground); }

@media print {
  :root { color-scheme: light; }
  .shell > header, .toasts { display: none; }
  html, body, .shell { background: white; }
  .screen { display: block; padding: 0; }
}
