h2 { outline: none; }
ol, ul { display: grid; gap: 0.5rem; font-size: 0.95rem; }
ul { padding: 0; }
li { margin: 0; }
ul li { display: flex; align-items: center; gap: 1rem; }
svg { flex: none; width: 4.5rem; }
b { color: var(--crust); }
