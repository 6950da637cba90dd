.actions { display: flex; justify-content: end; align-items: center; gap: .5rem; }

/* A thumb that's meant for Correct mustn't land on Delete. */
@media (width < 48rem), (pointer: coarse) {
  .actions button { min-width: 44px; min-height: 44px; }
}

/* A phone's cards have room for a word, and the table doesn't. Where it scrolls sideways, as on a
   phone that's turned over, the buttons stay in sight. */
@media (width >= 48rem) {
  .actions span { display: none; }
  .card :global(:is(th, td):last-child:not(:only-child)) { position: sticky; inset-inline-end: -.7rem; background: var(--row-background, var(--card)); }
}

@media print {
  .card :global(:is(th, td):last-child:not(:only-child)) { display: none; }
}
