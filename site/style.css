@import "stet/look";
@palette { color: #f0b23e; gray: cool }

:root {
  --font-size: 15px;
  --font-heading: "Iowan Old Style", "Palatino Linotype", Palatino, Georgia, serif;
  --deep-water: #07202e;
  --shade: #6cc4f0;
}

body { margin: 0; overflow: hidden; }

main {
  position: fixed;
  inset: 0;
  display: grid;
  grid-template: auto minmax(0, 1fr) auto / minmax(0, 1fr);
  background: var(--deep-water);
}

/* Its height goes by the window alone, since the pond's is part of a trial's setup. */
main > header {
  display: grid;
  grid-template-columns: minmax(0, 1fr) auto;
  gap: 0.2rem 0.25rem;
  padding: 0.5rem 1rem;
}

.toolbar { display: flex; align-items: center; gap: 0.25rem; }

/* The pond, and what's written over it. */
.pond { position: relative; outline: none; }
.pond > * { position: absolute; }
canvas { inset: 0; width: 100%; height: 100%; touch-action: none; }
canvas.over-prop { cursor: grab; }
canvas.dragging { cursor: grabbing; }
canvas.locked { cursor: not-allowed; }

/* Where a trial leaves a margin around the pens, the signs move out into it. */
.signs { inset: max(var(--top) - 2.7rem, 0%) var(--left); display: grid; grid-auto-flow: column; grid-auto-columns: 1fr; pointer-events: none; }
.signs.stacked { inset: var(--top) max(var(--left) - 7rem, 0%); grid-auto-flow: row; grid-auto-rows: 1fr; }

.signs > *, .notice {
  padding: 0.25rem 0.9rem;
  border-radius: 1rem;
  background: color-mix(in srgb, var(--deep-water) 82%, transparent);
}

.signs > * { place-self: start center; margin-top: 0.7rem; }
.signs.stacked > * { place-self: end start; margin: 0.6rem 0.4rem; padding: 0.1rem 0.6rem; font-size: 0.8rem; }
.notice { inset: auto 1rem 1rem; width: fit-content; margin: 0 auto; text-align: center; pointer-events: none; }
.signs.stacked + .notice { bottom: 2.5rem; }

.toolbar [aria-pressed="true"] { color: var(--primary); background: #ffffff18; }
.toolbar .primary { margin-left: 0.5rem; }

@media (max-width: 1270px) {
  main > header .words { display: none; }
}

@media (max-width: 860px) {
  main > header { padding-inline: 0.4rem; }
  .toolbar { gap: 0; }
  main > header .ghost { padding-inline: 0.5rem; }
  .signs > * { padding: 0.1rem 0.6rem; font-size: 0.8rem; }
}

@media (max-width: 700px) {
  main > header { grid-template-columns: minmax(0, 1fr); padding-block: 0.25rem; }
  .toolbar { justify-content: center; }
  .toolbar .ghost { flex: 0 1 2.2rem; min-width: 0; padding-inline: 0; }
}

@media (max-width: 400px) {
  .toolbar .primary { padding-inline: 0.5rem; }
  .toolbar .primary svg { display: none; }
}

.notice strong { font-weight: inherit; color: var(--primary); }
dialog { background: var(--deep-water); }
