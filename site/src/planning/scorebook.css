h2 { outline: none; }

/* Any wider, and the table would stop drawing its rows as cards. */
.scorebook :global(.entries) { width: min(100%, 28rem); margin: 0 auto; padding: 0; }

/* Each of the table's cards has its title, then its figures side by side, and then its buttons. */
.scorebook :global(tbody tr:has(.title)) {
  position: relative;
  display: grid;
  grid-template-columns: 4fr 4.5fr 4fr 11fr 5.5fr;
  gap: 0.3rem 0.2rem;
  padding: 0.5rem;
  background: none;
}

.scorebook :global(tbody tr:has([aria-pressed="true"])) { background: var(--raised); box-shadow: inset 3px 0 var(--crust); }
.scorebook :global(td) { width: auto; min-width: 0; padding: 0; background: none; font-size: 0.8rem; line-height: 1.25; }
.scorebook :global(td.figure) { display: block; grid-column: auto; }
.scorebook :global(td.figure::before) { position: static; display: block; float: none; width: auto; margin: 0; color: var(--dim); font-size: 0.68rem; }
.scorebook :global(td:is(.title, .again)) { display: flex; grid-column: 1 / -1; align-items: center; gap: 0.3rem; }
.scorebook :global(:is(tr, td.again)::before), .scorebook :global(tr::after) { display: none; }

.name { margin-right: auto; font: 1.05rem var(--serif); }
b { flex: 1; color: var(--late); font-weight: 400; }
.small { position: relative; padding-inline: 0.5rem; border: 1px solid var(--line); background: var(--raised); }
.rub-out { justify-self: end; }

/* A press anywhere on a card chooses it. */
button.name { position: static; }
button.name::after { content: ""; position: absolute; inset: 0; }

/* Beside the kitchen the book takes the height that's there, and scrolls within it. */
@media (width > 56rem) {
  .scorebook { flex: 1 1 0; grid-template-rows: auto auto minmax(0, 1fr); min-height: 0; max-height: calc(100dvh - 8.5rem); }
}
