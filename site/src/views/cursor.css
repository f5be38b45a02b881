.guide path { stroke: rgb(240 191 76 / 0.3); stroke-width: 34; stroke-linecap: round; }
.guide circle { fill: #fffdf5; stroke: #2f8a4a; stroke-width: 2.5; }

.note-bar { width: 20rem; }
p { flex: 1; margin: 0; font-size: 0.85rem; text-align: center; }
.rhythm-bar button { padding-inline: 0.6rem; }
.rhythm-bar p { min-width: 5.25rem; }

/* It floats above the trays, so that it neither moves nor covers a button. */
.refusal { position: absolute; inset: auto 0.75rem calc(100% + 0.3rem); pointer-events: none; }
.refusal span { display: inline-block; padding: 0.3rem 0.8rem; border-radius: 1rem; background: #fdf3dd; color: #8c1622; }
