.masthead { container-type: inline-size; display: flex; align-items: center; gap: 0.25rem; white-space: nowrap; }
h1 { flex: 1; margin: 0; overflow: hidden; text-overflow: ellipsis; font-size: min(1.4rem, 5.3cqw); font-weight: 500; line-height: 1.2; }
button { flex: none; }

.round {
  container-type: inline-size;
  flex: 1;
  display: grid;
  grid-template-columns: 1fr auto;
  gap: 0.2rem 0;
  margin-inline: 0.3rem;
  font-variant-numeric: tabular-nums;
  outline: none;
}

p { margin: 0; line-height: 1.1; }
progress { grid-column: 1 / -1; width: 100%; height: 0.35rem; }
.lock { display: flex; align-items: center; gap: 0.3rem; font-size: 0.8rem; color: var(--muted-foreground); }

@container (max-width: 13rem) {
  .lock span { display: none; }
}

@container (max-width: 7rem) {
  .lock { display: none; }
  p { font-size: 0.85rem; }
}

@media (max-width: 860px) {
  button { padding-inline: 0.5rem; }
  .masthead > button > :global(svg) { display: none; }
}
