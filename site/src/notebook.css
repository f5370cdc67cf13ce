.notebook { width: 54rem; max-width: calc(100vw - 1rem); font-variant-numeric: tabular-nums; }
header { display: flex; align-items: center; justify-content: space-between; margin-bottom: 0.75rem; }
h2, h3, p { margin: 0; }
h2 { font-size: 1.4rem; font-weight: 500; }
h3 { font-size: 1.2rem; font-weight: 500; }
h2, .entries { outline: none; }
.alert, .luck { margin-bottom: 0.75rem; }

article {
  display: grid;
  grid-template: "map summary actions" "results results results" / auto minmax(0, 1fr) auto;
  align-items: center;
  gap: 0.5rem 0.9rem;
  padding-block: 0.9rem 1.1rem;
  border-top: 1px solid #ffffff30;
}

.summary { grid-area: summary; }
.summary p { color: var(--muted-foreground); }
.actions { grid-area: actions; display: flex; flex-wrap: wrap; gap: 0.25rem; }

.map { grid-area: map; width: 5.5rem; height: 5.5rem; }
.map rect { fill: #7fb5a0; }
.map circle { fill: #2c6b1f; }
.map circle.lens { fill: #ffe08ab0; stroke: #8a5a14; stroke-width: 1.2; }

.results { grid-area: results; margin-inline: 0; padding-inline: 0; }
.results, .results :global(:is(table, tr, th, td)) { background: none; }
.results :global(tbody tr:last-child), .results :global(tbody tr:last-child > *) { border-bottom: 0; }
.results :global(td.overall) { font-weight: 600; color: var(--shade); }
.results :global(td.overall)::before { font-weight: normal; }

.marks { display: flex; align-items: center; gap: 0.4rem; font-size: 0.72rem; color: var(--muted-foreground); }
.marks svg { flex: 1; width: min(11rem, 18vw); height: 1.6rem; overflow: visible; }
.marks rect { fill: #ffffff18; }
.marks line { stroke: #ffffff30; }
.marks circle { fill: var(--shade); stroke: var(--deep-water); }

@media (max-width: 640px) {
  .notebook { padding-inline: 0.75rem; }
  article { grid-template: "map summary" "map actions" "results results" / auto minmax(0, 1fr); }
}
