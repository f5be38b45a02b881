form { max-width: none; }
.pair { display: grid; grid-template-columns: 1fr 1fr; gap: 1.5rem; }
.pair input { width: 100%; min-width: 0; }
.toggles { display: flex; flex-wrap: wrap; gap: 0.3rem; }
.toggles button { min-width: 2.2rem; padding-inline: 0.5rem; }
.toggles [aria-pressed="true"] { background: var(--brass); color: #3d2905; }
[role="alert"] { flex: 1 1 12rem; margin: 0; color: var(--sour); }
