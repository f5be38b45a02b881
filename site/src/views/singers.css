.syllable { fill: #ffe9b8; font: italic 34px var(--font-heading); text-anchor: middle; dominant-baseline: central; }
.hand path { stroke: #e8a317; stroke-width: 5; stroke-linecap: round; opacity: 0.75; }
.hand circle { stroke: white; stroke-width: 4; }

@media (prefers-reduced-motion: no-preference) {
  .head { transition: rotate 0.45s ease-in-out, scale 0.2s; }
  .swaying { rotate: 8deg; scale: 1.08; }
  .swaying.back { rotate: -8deg; }
  .swaying :global(.open) { transform-origin: 0 18px; animation: open-mouth 0.2s; }
  .swaying.back :global(.open) { animation-name: open-mouth-again; }
  .syllable { animation: rise 0.5s ease-out; }
  .syllable.holding, .swaying.holding :global(.open) { animation: none; }
}

/* An animation only starts over when its name changes, so these two take turns. */
@keyframes open-mouth { from { scale: 1 0.2; } }
@keyframes open-mouth-again { from { scale: 1 0.2; } }
@keyframes rise { from { translate: 0 12px; opacity: 0.3; } }
