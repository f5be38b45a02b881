.syllable { fill: #ffe9b8; font: italic 34px var(--font-heading); text-anchor: middle; dominant-baseline: central; }
.hand path { stroke: #e8a317; stroke-width: 5; stroke-linecap: round; opacity: 0.75; }
.hand circle { stroke: white; stroke-width: 4; }

@media (prefers-reduced-motion: no-preference) {
  .head { transition: rotate 0.45s ease-in-out, scale 0.2s; }
  .swaying { rotate: 8deg; scale: 1.08; }
  .swaying.back { rotate: -8deg; }
  .swaying :global(.open) { transform-origin: 0 18px; animation: open-mouth 0.2s; }
  .swaying.back :global(.open) { animation-name: open-mouth-again; }
  .syllable { animation: rise 0.5s ease-out; }
  .syllable.holding, .swaying.holding :global(.open) { animation: none; }
}

/* An animation only starts over when its name changes, so these two take turns. */
@keyframes open-mouth { from { scale: 1 0.2; } }
@keyframes open-mouth-again { from { scale: 1 0.2; } }
@keyframes rise { from { translate: 0 12px; opacity: 0.3; } }

.guest-list, .seat-pickers { display: flex; flex-wrap: wrap; gap: 0.35rem; align-items: center; }
.seat-pickers > span { margin-inline-end: 0.25rem; font-size: 0.85rem; }
.seat-pickers .portrait { margin-inline-start: -0.3rem; }

#pin-notice { scroll-margin: 0.75rem; }
#pin-notice p { margin: 0; padding: 0.5rem 0.8rem; border-radius: 0.5rem; background: #fdf3dd; color: var(--ink); font-size: 0.85rem; }

/* While it's empty it leaves no gap, but screen readers have to find it there. */
#pin-notice:not(:has(p)) { position: absolute; }

.guest-list button {
  display: inline-flex;
  gap: 0.3rem;
  align-items: center;
  padding: 0.15rem 0.65rem 0.15rem 0.35rem;
  border: 2px solid;
  border-radius: 2rem;
  font-size: 0.85rem;
}

.guest-list button:hover { background: rgb(255 255 255 / 0.08); }
.guest-list button[aria-pressed="false"] { border-style: dashed; opacity: 0.65; }
.portrait { width: 1.6rem; height: 1.6rem; }
