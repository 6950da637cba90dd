.pipe-dialog { width: min(38rem, 100vw - 1rem); max-width: none; }
.title { display: flex; align-items: center; justify-content: space-between; gap: 1rem; }
.title h2 { margin: 0; font-size: 1.25rem; overflow-wrap: anywhere; }
.subtitle { margin: 0 0 1rem; color: var(--muted-foreground); font-size: .85rem; }
.subtitle :global(.standing) { font-size: inherit; }
.stretches { margin-block: 1rem 0; }
