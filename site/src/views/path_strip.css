.path { display: flex; gap: 2px; margin: 0; padding: 0; overflow-x: auto; list-style: none; }
.path li { flex-basis: 0; display: grid; grid-template: 22px auto auto / minmax(0, 1fr); align-content: start; min-width: 3.6rem; margin: 0; line-height: 1.25; }
.path b { margin-top: .2rem; padding-inline-end: .2rem; font-size: .72rem; font-weight: 600; overflow-wrap: anywhere; }
.path small { color: var(--muted-foreground); font-size: .72rem; }

.tube { position: relative; align-self: center; }

/* The run's own water is paler and wider than the pipe, so it shows over water that's fresh too. */
.inflow {
  position: absolute;
  inset-block: -2px;
  left: 0;
  overflow: hidden;
  background: #35b8f5;
  box-shadow: 0 0 7px #35b8f5aa;
  transition: width .25s linear;
}
.inflow::before {
  content: "";
  position: absolute;
  inset: 0 0 0 -18px;
  background: repeating-linear-gradient(90deg, #fff0 0 10px, #fff7 14px, #fff0 18px);
}

/* A pipe that's already cleared is full, with nothing flowing in. */
.cleared .inflow { background: var(--fresh); box-shadow: none; }
.cleared .inflow::before { content: none; }
.cleared b::before { content: "✓ " / ""; color: var(--primary-text); }

@media (prefers-reduced-motion: no-preference) {
  .flowing .inflow::before { animation: flow .6s linear infinite; }
}
@keyframes flow { to { transform: translateX(18px); } }
