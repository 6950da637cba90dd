.record-tools, .record { width: 100%; max-width: 62rem; margin-inline: auto; }
.record-tools { display: flex; justify-content: end; gap: .5rem; }
.record-tools select { width: auto; }

.record { display: grid; grid-template-columns: minmax(0, 1fr); gap: 1.6rem; padding: clamp(1rem, 3vw, 2.25rem); }
.record h1 { margin: 0 0 .2rem; }
.record h2 { margin: 0 0 .6rem; break-after: avoid; }
.record p { margin: 0; }

.made-up { padding: .6rem .9rem; border: 2px solid; border-radius: var(--radius); font-weight: 700; }

.totals { display: grid; grid-template-columns: repeat(auto-fit, minmax(8rem, 1fr)); gap: .75rem; margin: 0; }
.totals div { display: block; padding-inline-start: .8rem; border-inline-start: 3px solid var(--border); }
.totals dt { color: var(--muted-foreground); font-size: .8rem; }
.totals dd { margin: 0; font-size: 1.6rem; font-weight: 700; line-height: 1.2; }

.record :global(:is(li, td:first-child)) { overflow-wrap: anywhere; }
.no-access { margin: 0; }
.outlet-dates { margin: 0; }
.outlet-dates li { break-inside: avoid; }
.record .standing { font-size: inherit; }
.signatures { display: none; }

@media print {
  .record-tools { display: none; }
  .record { display: block; max-width: none; padding: 0; border: 0; box-shadow: none; }
  .record > * + *, .record > p { margin-top: 1.4rem; }
  .record :global(:is(th, th *, td.date)) { white-space: nowrap; }
  .record :global(td:first-child) { min-width: 9rem; }
  .record :global(.data-table) { margin-inline: 0; padding-inline: 0; }
  .record :global(table) { font-size: .82rem; }
  .signatures { display: grid; grid-template-columns: 2fr 2fr 1fr; gap: 1.5rem; padding-top: 2.5rem; break-inside: avoid; }
  .signatures span { padding-top: .25rem; border-top: 1px solid; font-size: .8rem; }
}
