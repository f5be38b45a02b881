.guide path { stroke: rgb(240 191 76 / 0.3); stroke-width: 34; stroke-linecap: round; }
.guide circle { fill: #fffdf5; stroke: #2f8a4a; stroke-width: 2.5; }

.note-bar { width: 20rem; }
p { flex: 1; margin: 0; font-size: 0.85rem; text-align: center; }
