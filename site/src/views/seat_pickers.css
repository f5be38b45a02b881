.seat-pickers { display: flex; flex-wrap: wrap; gap: 0.35rem; align-items: center; }
.seat-pickers > span { margin-inline-end: 0.25rem; font-size: 0.85rem; }
.seat-pickers :global(.portrait) { margin-inline-start: -0.3rem; }
