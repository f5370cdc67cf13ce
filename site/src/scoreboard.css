.scoreboard {
  --exposure: #e8762c;
  display: grid;
  grid-template-columns: repeat(3, minmax(0, 1fr));
  gap: 0.3rem 2.6rem;
  padding: 0.6rem 1rem 0.45rem;
  font-variant-numeric: tabular-nums;
}

p { margin: 0; }
select { min-height: 0; height: 1.9rem; padding-block: 0; border-color: #ffffff30; background-color: var(--deep-water); }

.score {
  display: grid;
  grid-template: "name share" auto "graph graph" 2.2rem "counts counts" auto / auto 1fr;
  align-items: center;
  gap: 0.2rem 0.5rem;
}

.share { grid-area: share; text-align: right; white-space: nowrap; color: var(--muted-foreground); }
.share strong { font-size: 1.5rem; line-height: 1; color: var(--shade); }
.counts { grid-area: counts; font-size: 0.8rem; color: var(--muted-foreground); }

svg { grid-area: graph; width: 100%; height: 100%; border-radius: 4px; background: #ffffff12; }
path.exposure { fill: var(--exposure); }
path.shade { fill: var(--shade); }
line.floor { stroke: white; stroke-dasharray: 3 3; vector-effect: non-scaling-stroke; }

.legend {
  grid-column: 1 / -1;
  display: flex;
  flex-wrap: wrap;
  justify-content: center;
  gap: 0 1.4rem;
  font-size: 0.8rem;
}

/* No figure may wrap a line, or the pens' shape in a trial would depend on the scores before it. */
.counts { white-space: nowrap; contain: inline-size; }
.legend b { display: inline-block; width: 3.6ch; font-weight: inherit; text-align: center; white-space: nowrap; }

.legend span::before { content: ""; display: inline-block; width: 1rem; margin-right: 0.4rem; vertical-align: middle; }
.legend .shade::before { border-top: 0.5rem solid var(--shade); }
.legend .exposure::before { border-top: 0.5rem solid var(--exposure); }
.legend .floor::before { border-top: 1px dashed white; }

@media (max-width: 760px) {
  .scoreboard { column-gap: 0.35rem; padding-inline: 0.4rem; }
  .score { grid-template: "name" auto "share" auto "graph" 1.5rem / minmax(0, 1fr); }
  .share { font-size: 0.8rem; text-align: left; }
  .share strong { font-size: 1.2rem; }
  select { width: fit-content; max-width: 100%; padding-inline: 0.35rem 1.15rem; font-size: 0.8rem; }
  /* These are the two strokes of the menu's arrow. */
  select { background-position: right 9px center, right 4.5px center; }
  .counts { display: none; }
  .legend { column-gap: 0.8rem; font-size: 0.72rem; }
}

@media (max-height: 520px) {
  .score { grid-template: "name share" auto "graph graph" 0.9rem / auto 1fr; }
  .counts, .legend { display: none; }
}

/* There's no room here for a name and a share on one line. */
@media (max-height: 520px) and (max-width: 640px) {
  .score { grid-template: "name" auto "share" auto "graph" 0.9rem / minmax(0, 1fr); }
}
