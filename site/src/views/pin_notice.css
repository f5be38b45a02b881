#pin-notice { scroll-margin: 0.75rem; }
#pin-notice p { margin: 0; padding: 0.5rem 0.8rem; border-radius: 0.5rem; background: #fdf3dd; color: var(--ink); font-size: 0.85rem; }

/* While it's empty it leaves no gap, but screen readers have to find it there. */
#pin-notice:not(:has(p)) { position: absolute; }
