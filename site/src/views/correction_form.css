.correction { width: min(26rem, 100vw - 1rem); max-width: none; }
.correction h2 { overflow-wrap: anywhere; }
.fields { display: grid; grid-template-columns: 1fr 1fr; gap: .6rem; align-items: start; }
.fields :global(input) { width: 100%; min-width: 0; }
.by { grid-column: 1 / -1; }

@media (width < 48rem), (pointer: coarse) {
  .fields :global(input), .correction footer button { min-height: 44px; }
  .correction footer button { flex: 1; }
}
