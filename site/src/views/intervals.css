.intervals { margin: 0; padding: 0; border: 1px solid rgb(255 255 255 / 0.1); border-radius: 0.7rem; background: rgb(0 0 0 / 0.2); }
.intervals :global(table) { font-size: 0.82rem; }
.intervals :global(tr) { height: auto; --row-background: transparent; }

.intervals :global(:is(th, td)) {
  height: auto;
  padding: 0.17rem 0.7rem;
  border-color: rgb(255 255 255 / 0.06);
  background: none;
}

.intervals :global(th) { padding-block: 0.4rem; }
.ruling { margin-inline: -0.4rem; padding: 0.1rem 0.4rem; border-radius: 1rem; color: var(--sweet); }
.ruling::before { content: "✓" / ""; display: inline-block; width: 1.2em; }
.ruling:is([data-ruling="clash"], [data-ruling="too far"]) { color: var(--sour); }
.ruling:is([data-ruling="clash"], [data-ruling="too far"])::before { content: "✕" / ""; }
.ruling.broken { background: var(--knot); color: white; }
