@import "stet/look";
@palette { color: #f0b23e; gray: cool }

:root {
  --font-size: 15px;
  --font-heading: "Iowan Old Style", "Palatino Linotype", Palatino, Georgia, serif;
  --deep-water: #07202e;
}

body { margin: 0; overflow: hidden; }

main {
  position: fixed;
  inset: 0;
  display: grid;
  grid-template: auto minmax(0, 1fr) auto / minmax(0, 1fr);
  background: var(--deep-water);
}

main > header {
  display: flex;
  flex-wrap: wrap;
  align-items: center;
  justify-content: space-between;
  gap: 0.4rem 1.5rem;
  padding: 0.5rem 1rem;
}

h1 { margin: 0; font-size: 1.4rem; font-weight: 500; line-height: 1.2; }
.toolbar { display: flex; align-items: center; gap: 0.25rem; }

/* The pond, and what's written over it. */
.pond { position: relative; }
.pond > * { position: absolute; }
canvas { inset: 0; width: 100%; height: 100%; touch-action: none; }
canvas.over-prop { cursor: grab; }
canvas.dragging { cursor: grabbing; }

.signs { inset: 0; display: grid; grid-auto-flow: column; grid-auto-columns: 1fr; pointer-events: none; }
.signs.stacked { grid-auto-flow: row; grid-auto-rows: 1fr; }

.signs > *, .notice {
  padding: 0.25rem 0.9rem;
  border-radius: 1rem;
  background: color-mix(in srgb, var(--deep-water) 82%, transparent);
}

.signs > * { place-self: start center; margin-top: 0.7rem; }
.signs.stacked > * { place-self: end start; margin: 0.6rem 0.4rem; padding: 0.1rem 0.6rem; font-size: 0.8rem; }
.notice { inset: auto 1rem 1rem; width: fit-content; margin: 0 auto; text-align: center; pointer-events: none; }

.toolbar [aria-pressed="true"] { color: var(--primary); background: #ffffff18; }
.toolbar .primary { margin-left: 0.5rem; }

@media (max-width: 1150px) {
  .toolbar .words { display: none; }
}

@media (max-width: 760px) {
  main > header { justify-content: center; padding-inline: 0.4rem; }
  h1 { font-size: 1.15rem; }
  .toolbar { flex-wrap: wrap; justify-content: center; gap: 0.1rem; }
  .toolbar .ghost { padding-inline: 0.5rem; }
}

.notice strong { font-weight: inherit; color: var(--primary); }
dialog { background: var(--deep-water); }
