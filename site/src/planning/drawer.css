.slots { display: grid; grid-template-columns: repeat(4, 1fr); gap: 0.35rem; }

.slot {
  display: grid;
  justify-items: center;
  gap: 0;
  padding: 0.3rem 0.2rem;
  border: 1px solid var(--line);
  border-radius: 0.6rem;
  background: var(--raised);
  font-size: 0.78rem;
  line-height: 1.2;
  touch-action: none;
}

.slot:enabled { cursor: grab; }
.slot:enabled:hover { border-color: var(--crust); }
.slot svg { width: 3.8rem; height: auto; }
.slot small { color: var(--dim); font-size: 0.72rem; }
.tools { display: flex; align-items: center; gap: 0.25rem; min-height: 2.4rem; outline: none; }
.tools p { flex: 1; color: var(--dim); font-size: 0.8rem; line-height: 1.3; }
.tools button { border-color: var(--line); background: var(--raised); touch-action: manipulation; }
