.face { color: #2a1d1a; }
.fur { stroke: #fdf3dd; stroke-width: 5; stroke-linejoin: round; paint-order: stroke; }
.pale { fill: #fdf3dd; }
.blush { fill: #f3a9a4; }
.beak { fill: #f2b23c; }
.soot, .pupil { fill: currentColor; }
.line { fill: none; stroke: currentColor; stroke-width: 3; stroke-linecap: round; stroke-linejoin: round; }
.whiskers { stroke: #fdf3dd; stroke-width: 1.5; stroke-linecap: round; }
.cat .eyes { color: #ffd977; }
.frog .eyes { translate: 0 -14px; }
.portrait { width: 1.6rem; height: 1.6rem; }
