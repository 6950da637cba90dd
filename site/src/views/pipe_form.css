.pipe-form { display: grid; grid-template-columns: 1fr 1fr; gap: .75rem; max-width: none; align-items: end; }
.pipe-form :is(input, select) { width: 100%; min-width: 0; }
.whole { grid-column: 1 / -1; }
.pipe-form .hint { margin-top: -.35rem; }

.estimate {
  display: flex;
  flex-wrap: wrap;
  gap: .5rem 1.75rem;
  margin: 0;
  padding: .65rem .9rem;
  border-radius: var(--radius);
  background: color-mix(in srgb, var(--fresh) 10%, transparent);
}
.estimate div { display: block; }
.estimate dt { color: var(--muted-foreground); font-size: .75rem; }
.estimate dd { margin: 0; font-size: 1.05rem; font-weight: 600; }
