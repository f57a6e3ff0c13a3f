@import "stet/look";

@palette { color: #f0b450; gray: cool }

:root {
  --night: #0e1120;
  --panel: #181d31;
  --raised: #232a45;
  --line: #343d60;
  --flour: #f6efdf;
  --dim: #a6aecb;
  --crust: #f0b450;
  --early: #8fc4f0;
  --peak: #9fdc9a;
  --late: #f29a86;
  --serif: "Iowan Old Style", "Palatino Linotype", Palatino, Georgia, "Liberation Serif", serif;
  --font-heading: var(--serif);
}

html, body { background: var(--night); color: var(--flour); }

/* The page is only as wide as lets the screen and its captions fit in the window's height. */
.studio {
  max-width: clamp(60rem, (100dvh - 11.5rem) * 1000 / 620 + 24rem, 104rem);
  margin-inline: auto;
  background: none;
  color: inherit;
  padding: 0 1rem 0.75rem;
}

.studio > header { display: flex; flex-wrap: wrap; align-items: center; gap: 0.5rem 1rem; padding-block: 0.6rem; }
h1 { margin: 0 auto 0 0; font-size: 1.65rem; font-weight: 400; }
h1 em { color: var(--crust); }

[role="tablist"] { gap: 2px; margin: 0; border: 0; box-shadow: none; }
[role="tab"] { margin: 0; padding: 0.25rem 0.6rem; border: 0; border-radius: 0.5rem; box-shadow: none; }
[role="tab"][aria-selected="true"] { background: var(--raised); color: var(--crust); }

/* Every stage of a night has a screen, the commentary below it, and a desk at the side. */
.set {
  display: grid;
  grid-template: "screen desk" auto "booth desk" 1fr / minmax(0, 1fr) 21rem;
  gap: 0.75rem 1rem;
  margin: 0;
  padding: 0;
}

.screen {
  grid-area: screen;
  position: relative;
  overflow: hidden;
  border-radius: 0.9rem;
  box-shadow: 0 0 0 1px var(--line), 0 1rem 3rem #0008;
  user-select: none;
}

.screen > svg { display: block; width: 100%; }

.breathing { animation: breathe 2.4s ease-in-out infinite alternate; }
.embers { animation: flicker 1.7s ease-in-out infinite alternate; }
.snore { font-family: var(--serif); font-style: italic; animation: flicker 1.5s ease-in-out infinite alternate; }

@keyframes breathe { to { scale: 1.04; } }
@keyframes flicker { to { opacity: 0.45; } }

@media (prefers-reduced-motion: reduce) {
  * { animation: none !important; }
}
