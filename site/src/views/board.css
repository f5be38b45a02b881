svg { display: block; width: 100%; overflow: visible; cursor: crosshair; touch-action: pinch-zoom; user-select: none; -webkit-user-select: none; }
svg:focus { outline: none; }
svg:focus-visible :global(.rim) { stroke: var(--brass); stroke-width: 5; }
