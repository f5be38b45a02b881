.guest-list { display: flex; flex-wrap: wrap; gap: 0.35rem; align-items: center; }

.guest-list button {
  display: inline-flex;
  gap: 0.3rem;
  align-items: center;
  padding: 0.15rem 0.65rem 0.15rem 0.35rem;
  border: 2px solid;
  border-radius: 2rem;
  font-size: 0.85rem;
}

.guest-list button:hover { background: rgb(255 255 255 / 0.08); }
.guest-list button[aria-pressed="false"] { border-style: dashed; opacity: 0.65; }
