.tally { display: flex; flex-wrap: wrap; gap: 0 28px; justify-content: center; margin: 0; }
.tally div { display: flex; flex-direction: row-reverse; gap: 7px; align-items: baseline; }
dt { color: var(--muted-foreground); font-weight: 400; }
dd { margin: 0; font-size: 1.35rem; font-weight: 700; font-variant-numeric: tabular-nums; }
.clear dd, .clear dt { color: var(--all-clear); }
.crowded dd, .crowded dt { color: var(--alarm); }
