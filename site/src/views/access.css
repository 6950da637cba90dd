.marked { border-color: color-mix(in srgb, var(--very-stale) 35%, var(--border)); break-inside: avoid; }
.marked h2 { display: flex; align-items: center; gap: .45rem; margin: 0; color: var(--late-text); }
.marked ul { margin: 0; padding: 0; list-style: none; }

.marked li, .mark-notice { display: flex; align-items: center; gap: .7rem; }
.marked li { margin: .6rem 0 0; }
.marked li > div, .mark-notice > div { flex: 1; display: grid; line-height: 1.35; overflow-wrap: anywhere; }
b { font-weight: 600; }
small { color: var(--muted-foreground); font-size: .78rem; }

.mark-notice {
  margin-bottom: 1rem;
  padding: .65rem .8rem;
  border-radius: var(--radius);
  background: color-mix(in srgb, var(--very-stale) 10%, transparent);
}

@media print {
  button { display: none; }
}
