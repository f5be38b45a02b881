.mat { fill: #3a2428; }
.stitches { fill: none; stroke: #a98a55; stroke-width: 1.5; stroke-dasharray: 5 5; }
.holder { fill: var(--brass); }
.handle { fill: none; stroke: var(--brass); stroke-width: 4; }
.wax { fill: #fdf3dd; }
.drip { stroke: #e6d3ab; stroke-width: 5; stroke-linecap: round; }
.wick { fill: none; stroke: #9b8a78; stroke-width: 2.5; stroke-linecap: round; }

@media (prefers-reduced-motion: no-preference) {
  .glow { animation: spread 1.2s ease-out; }
  .flame { transform-origin: 0 -15px; animation: spread 0.4s ease-out, flicker 0.9s 8 ease-in-out; }
}

@keyframes spread { from { scale: 0; } }
@keyframes flicker { 30% { transform: skewX(6deg); } 70% { transform: skewX(-5deg) scaleY(0.92); } }
