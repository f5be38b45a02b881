nav { display: flex; flex-wrap: wrap; gap: 0.25rem; align-items: center; }

.place-card {
  display: grid;
  place-items: center;
  width: 2rem;
  height: 2rem;
  padding: 0;
  border: 1px solid rgb(255 230 190 / 0.35);
  border-radius: 50%;
  font-size: 0.85rem;
}

.place-card:hover { background: rgb(255 255 255 / 0.1); }
.place-card.solved { border-color: var(--brass); background: var(--brass); color: #3d2905; font-weight: 700; }
.place-card[aria-current="true"] { box-shadow: 0 0 0 2px #24161a, 0 0 0 4px #fdf3dd; }

@media (width >= 56rem) {
  nav { margin-inline-start: auto; }
}

@media (width < 30rem) {
  nav { flex-wrap: nowrap; margin-inline: -0.3rem; padding: 0.3rem; overflow-x: auto; }
  nav > button { flex: none; }
  .place-card { width: 1.75rem; height: 1.75rem; }
}
