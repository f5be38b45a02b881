.guide path { stroke: rgb(240 191 76 / 0.3); stroke-width: 34; stroke-linecap: round; }
.guide circle { fill: #fffdf5; stroke: #2f8a4a; stroke-width: 2.5; }

.note-bar {
  display: flex;
  align-items: center;
  max-width: 23rem;
  margin: 0.25rem auto 0;
  padding-inline: 0.4rem;
  border-radius: 2rem;
  background: rgb(0 0 0 / 0.25);
}

p { flex: 1; margin: 0; font-size: 0.85rem; text-align: center; }
