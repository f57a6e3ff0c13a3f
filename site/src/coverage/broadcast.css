.screen::after { content: ""; position: absolute; inset: 0; box-shadow: inset 0 0 6rem #05061099; transition: box-shadow 0.4s; }
.replaying::after { box-shadow: inset 0 0 9rem #050610, inset 0 0 0 4px var(--crust); border-radius: inherit; }

.scoreboard {
  position: absolute;
  z-index: 1;
  top: 4%;
  left: 2.5%;
  display: flex;
  margin: 0;
  overflow: hidden;
  border-radius: 0.4em;
  background: #0e1120e6;
  font-size: clamp(0.65rem, 1.2vw, 1rem);
  letter-spacing: 0.08em;
  text-transform: uppercase;
}

.scoreboard > * { padding: 0.35em 0.8em; }
.scoreboard b { background: #bd3b32; }
.replaying .scoreboard b { background: var(--crust); color: #2a1c05; }
.scoreboard time { background: var(--flour); color: var(--night); font-weight: 700; font-variant-numeric: tabular-nums; }
.monitor :global(svg) { display: block; width: 100%; border-radius: 0.5rem; }

.segments { display: flex; gap: 0.25rem; }

.segments button {
  position: relative;
  flex: 1;
  justify-content: center;
  padding: 0.6rem 0;
  overflow: hidden;
  border-radius: 0.5rem;
  background: var(--panel);
  color: var(--dim);
  font-size: 0.82rem;
  text-align: center;
}

.segments button:hover, .segments [aria-pressed="true"] { background: var(--raised); color: var(--flour); }
.segments span { position: absolute; bottom: 0; left: 0; height: 3px; background: var(--crust); }
