.controls { display: flex; flex-wrap: wrap; gap: 0.4rem; align-items: center; }
.sing { min-width: 6.25rem; }
.tempo { flex: 1; gap: 0; min-width: 4.5rem; margin-inline: 0.4rem; font-size: 0.75rem; }
.tempo input { width: 100%; min-width: 0; height: 1.2rem; min-height: 0; }
