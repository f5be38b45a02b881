.trail { fill: none; stroke: var(--ink); stroke-width: 8; stroke-linecap: round; stroke-dasharray: 1 17; opacity: 0.55; }

text {
  fill: var(--ink);
  stroke: #f7edd6;
  stroke-width: 10;
  stroke-linejoin: round;
  paint-order: stroke;
  font: italic 34px var(--font-heading);
  text-anchor: middle;
}

@media (prefers-reduced-motion: no-preference) {
  .trail { animation: march 0.6s linear 12; }
}

@keyframes march { to { stroke-dashoffset: -18; } }

h2 { outline: none; }
li + li { margin-top: 0.4rem; }
strong { color: var(--brass); }
