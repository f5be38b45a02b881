@import "stet/look";

@palette { color: #f0bf4c; gray: warm }

:root {
  --font-heading: "Iowan Old Style", "Palatino Linotype", Palatino, Georgia, "Liberation Serif", serif;
  --ink: #34406e;
  --brass: #f0bf4c;
  --knot: #cf2a3a;
  --sour: #ff9d97;
  --sweet: #a5d6a0;

  /* The list of knots grows during a stroke, and a new scroll bar mustn't shift the table. */
  scrollbar-gutter: stable;
}

body { background: none; }

html {
  min-height: 100dvh;
  background: radial-gradient(circle at 36% 50%, #4a2b2c, #24161a 62%, #190f13) fixed no-repeat #190f13;
}

h1, h2 { margin: 0; font-family: var(--font-heading); font-weight: 500; letter-spacing: 0; }
h1 { font-size: 1.5rem; font-style: italic; color: var(--brass); }
h2 { font-size: 1.9rem; }

.room { --secondary: #47312f; max-width: 92rem; margin-inline: auto; padding: 0.75rem 1.5rem; background: none; }
.room > header { display: flex; flex-wrap: wrap; gap: 0.5rem 1rem; align-items: center; justify-content: space-between; }

main {
  display: grid;
  grid-template: "stage welcome" auto "stage side" 1fr / minmax(0, 1fr) 25rem;
  gap: 1rem 2rem;
  margin-top: 0.5rem;
}

.welcome { grid-area: welcome; margin-top: 0.75rem; }
.welcome p { color: #d9c7b8; }
.stage { grid-area: stage; justify-self: center; width: 100%; }
.sideboard { grid-area: side; display: grid; grid-auto-rows: max-content; gap: 1rem; min-width: 0; }
.trays { position: relative; display: flex; flex-wrap: wrap; gap: 0.5rem; justify-content: center; margin-top: 0.5rem; }
.tray { display: flex; align-items: center; padding: 0.1rem 0.5rem; border-radius: 2rem; background: rgb(0 0 0 / 0.28); }
.tray button:enabled { color: #fdf3dd; }

.outcome { display: flex; gap: 0.4rem; align-items: center; min-height: 2.5rem; }
.verdict { flex: 1; margin: 0; font: italic 1.3rem var(--font-heading); }
.verdict.passes { color: var(--brass); }

dialog { background: #2c1c20; }
dialog.roomy { width: min(42rem, 100vw - 1rem); max-width: none; }
dialog h2 { margin-bottom: 1rem; font-size: 1.6rem; }

@media (width >= 56rem) {
  .stage { position: sticky; top: 0.5rem; align-self: start; }
  #board { max-width: max(30rem, 100dvh - 7.5rem); margin-inline: auto; }
}

@media (width < 56rem) {
  .room { padding-inline: 0.75rem; }
  main { grid-template: "welcome" "stage" "side" / minmax(0, 1fr); gap: 0.5rem; }
  .stage { width: min(100% + 1.5rem, max(22rem, 100dvh - 7.5rem)); overflow-x: clip; }
  .welcome { margin-top: 0; }
  h1 { font-size: 1.25rem; }
  h2 { font-size: 1.5rem; }
}
