.pipework { display: grid; grid-template-columns: minmax(0, 1fr) minmax(0, 30rem); gap: 1rem; align-items: start; }
.outline, .editor { display: grid; grid-template-columns: minmax(0, 1fr); gap: .75rem; }
.editor { scroll-margin-top: 4.5rem; }
.editor :is(h2, p) { margin: 0; overflow-wrap: anywhere; }

.supply { display: flex; align-items: center; justify-content: start; gap: .5rem; margin-bottom: -.6rem; padding: .35rem .5rem; border-radius: .4rem; font-weight: 600; }
.supply[aria-pressed="true"] { background: var(--accent); }
.supply:last-child { margin-bottom: 0; }
.pipe-tree { max-height: 38rem; }
.heading { display: flex; flex-wrap: wrap; align-items: center; justify-content: space-between; gap: .5rem 1rem; }
.heading label { display: flex; align-items: center; gap: .5rem; color: var(--muted-foreground); white-space: nowrap; }
.heading select { max-width: 11rem; }
.remove { margin-inline-end: auto; }

@media (max-width: 56rem) {
  .pipework { grid-template-columns: minmax(0, 1fr); }
  .pipe-tree { max-height: 17rem; }
}
