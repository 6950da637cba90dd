.timeline { display: grid; grid-template-columns: fit-content(35%) minmax(0, 1fr); gap: .15rem 1rem; align-items: center; padding-inline-end: 5px; }
.name { padding-block: .18rem; font-size: .82rem; line-height: 1.2; overflow-wrap: anywhere; break-inside: avoid; }

.line { position: relative; height: 1.35rem; background: linear-gradient(var(--border), var(--border)) center / 100% 2px no-repeat; }
.line, i { print-color-adjust: exact; }
.line i { position: absolute; top: 50%; translate: 0 -50%; }
.line .dot { translate: -50% -50%; }

.dot { width: 9px; height: 9px; border: 2px solid var(--fresh); border-radius: 50%; background: var(--fresh); }
.dot.short { border-color: var(--foreground); background: var(--card); }
.late { height: 11px; border-radius: 3px; background: repeating-linear-gradient(120deg, #fff0 0 6px, #fff5 6px 9px) var(--stale); }

.axis, .key { display: flex; color: var(--muted-foreground); font-size: .75rem; }
.axis { grid-column: 2; justify-content: space-between; }
.key { gap: 1.1rem; margin: .3rem 0 0; }
.key span { display: flex; align-items: center; gap: .35rem; }
.key .late { width: 1.4rem; }
