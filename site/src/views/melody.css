.voice { fill: currentColor; opacity: 0.8; transition: opacity 0.2s; }
.voice.leader { opacity: 1; }
.voice.hushed { opacity: 0.15; }
path { fill: none; stroke-linecap: round; stroke-linejoin: round; }
.thread { stroke: currentColor; stroke-width: 4.5; }
.twist { stroke: rgb(255 255 255 / 0.4); stroke-width: 1.3; stroke-dasharray: 4 7; }
.leader .thread { stroke-width: 9; }
.held { stroke: currentColor; stroke-width: 11; }
.leader .held { stroke-width: 24; }

.bead circle { fill: var(--ink); stroke: #fffaec; stroke-width: 2; }
.bead text { fill: #fffaec; font-size: 14px; font-weight: 700; text-anchor: middle; dominant-baseline: central; }
.required circle { fill: var(--brass); stroke: #8a5f12; }
.required .collar { fill: #fff3c9; stroke-width: 4; stroke-dasharray: 3.5 2.15; }
.required text { fill: #3d2905; }
.hold path { fill: var(--ink); stroke: #fffaec; stroke-width: 3; }

.rest .shade { stroke: rgb(52 64 110 / 0.18); stroke-width: 26; }
.rest .sign { fill: var(--ink); stroke: #fffaec; stroke-width: 2.5; paint-order: stroke; }
