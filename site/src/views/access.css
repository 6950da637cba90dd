.blocked { border-color: color-mix(in srgb, var(--very-stale) 35%, var(--border)); break-inside: avoid; }
.blocked h2 { display: flex; align-items: center; gap: .45rem; margin: 0; color: var(--late-text); }
.blocked ul { margin: 0; padding: 0; list-style: none; }

.blocked li, .closure { display: flex; align-items: center; gap: .7rem; }
.blocked li { margin: .6rem 0 0; }
.blocked li > div, .closure > div { flex: 1; display: grid; line-height: 1.35; overflow-wrap: anywhere; }
b { font-weight: 600; }
small { color: var(--muted-foreground); font-size: .78rem; }

.closure {
  margin-bottom: 1rem;
  padding: .65rem .8rem;
  border-radius: var(--radius);
  background: color-mix(in srgb, var(--very-stale) 10%, transparent);
}

@media print {
  button { display: none; }
}
