.scorecard { display: grid; grid-template-columns: 1fr auto; gap: 0; margin: 0; }
.scorecard > * { margin: 0; padding-block: 0.6rem; border-bottom: 1px solid var(--line); }
dt { color: var(--dim); font-weight: 400; }
dd { font-weight: 700; text-align: right; font-variant-numeric: tabular-nums; }
