svg { display: block; width: 100%; border-radius: 0.4rem; background: #fdf6e3; fill: #2a1d1a; }
path { fill: none; stroke: #2a1d1a; stroke-width: 1.3; }
.rule { stroke: #8d7b60; stroke-width: 1; }
.clef { stroke-width: 2.4; stroke-linecap: round; stroke-linejoin: round; }
text { text-anchor: middle; dominant-baseline: central; }
.lyric { font: italic 17px var(--font-heading); }
.entry { fill: white; font-size: 13px; font-weight: 700; }
.time { font: 700 27px "Times New Roman", "Liberation Serif", serif; }
.hollow { fill: none; stroke: #2a1d1a; stroke-width: 1.8; }
.rest { fill: #2a1d1a; stroke: none; }
.tie { stroke-width: 1.6; stroke-linecap: round; }
