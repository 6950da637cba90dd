.settings { width: min(33rem, 100vw - 1rem); max-width: none; }
.settings h3 { margin: 1.5rem 0 .25rem; }
.settings .row { margin-top: .75rem; }

.notice {
  --tone: var(--fresh);
  display: flex;
  align-items: center;
  justify-content: space-between;
  gap: 1rem;
  padding: .45rem .5rem .45rem .9rem;
  border-radius: var(--radius);
  background: color-mix(in srgb, var(--tone) 12%, var(--background));
  font-size: .88rem;
}
.notice p { margin: 0; }
.notice button { flex: none; }
.trouble { --tone: var(--very-stale); }

@media print {
  .notice { display: none; }
}
