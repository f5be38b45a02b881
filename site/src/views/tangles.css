.knot { transition: opacity 0.15s; }
.faded { opacity: 0.12; }
.culprit { fill: var(--knot); opacity: 0.25; }
path { fill: none; stroke: var(--knot); stroke-width: 3.4; stroke-linecap: round; stroke-linejoin: round; }
.cord { stroke-width: 5; stroke-dasharray: 1 9; }
.outline { stroke: #fffaec; stroke-width: 7; }
.echo { opacity: 0.7; }
.echo .tangle { scale: 0.5; }
.echo .cord { stroke-width: 3; }

@media (prefers-reduced-motion: no-preference) {
  .tangle { animation: tighten 0.25s ease-out; }
}

@keyframes tighten { from { opacity: 0; scale: 1.6; rotate: -70deg; } }

.knot-list { margin: 0; padding: 0; list-style: none; font-size: 0.85rem; }
li { display: flex; gap: 0.5rem; align-items: center; padding: 0.2rem 0.4rem; border-radius: 0.4rem; }
li:hover { background: rgb(255 255 255 / 0.07); }
li svg { flex: none; width: 1.2rem; }
li path { stroke: var(--sour); stroke-width: 4.5; }
strong { color: var(--sour); font-weight: 600; }
