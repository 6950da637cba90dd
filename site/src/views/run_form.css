.run-form { display: grid; grid-template-columns: minmax(0, 1fr); gap: .9rem; }
.fields { display: grid; grid-template-columns: 1fr 1fr 2fr 1.6fr; gap: .6rem; align-items: start; }
.no-access { margin-inline-end: auto; }
.fields :global(input) { width: 100%; min-width: 0; }

.already { margin: 0; color: var(--primary-text); font-size: .88rem; font-weight: 600; overflow-wrap: anywhere; }

/* It has room for two lines, so that the buttons below stay still as the words change. */
.verdict {
  min-height: 4rem;
  margin: 0;
  padding: .65rem .8rem;
  border-left: 4px solid var(--tone, var(--unknown));
  border-radius: .3rem var(--radius) var(--radius) .3rem;
  background: color-mix(in srgb, var(--tone, var(--unknown)) 11%, transparent);
  font-size: .88rem;
}
.verdict.enough { --tone: var(--fresh); }
.verdict.short { --tone: var(--stale); }

@media (max-width: 34rem) {
  .fields { grid-template-columns: 1fr 1fr; }
  .verdict { min-height: 5.4rem; }
}

.stopwatch { display: grid; justify-items: center; gap: .3rem; }
.stopwatch p { margin: 0; }
.stopwatch [role="timer"] { font-size: 3.6rem; font-weight: 700; font-variant-numeric: tabular-nums; line-height: 1.1; }
.stopwatch button { min-width: 10rem; min-height: 2.8rem; margin-top: .5rem; }
.remaining { color: var(--muted-foreground); }
.finished p { color: var(--primary-text); font-weight: 700; }
