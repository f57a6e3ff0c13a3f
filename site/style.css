@import "stet/look";

@palette { color: #f0b450; gray: cool }

:root {
  --night: #0e1120;
  --panel: #181d31;
  --raised: #232a45;
  --line: #343d60;
  --flour: #f6efdf;
  --dim: #a6aecb;
  --crust: #f0b450;
  --early: #8fc4f0;
  --peak: #9fdc9a;
  --late: #f29a86;
  --serif: "Iowan Old Style", "Palatino Linotype", Palatino, Georgia, "Liberation Serif", serif;
  --font-heading: var(--serif);
}

html, body { background: var(--night); color: var(--flour); }

/* The page is only as wide as lets the screen and its captions fit in the window's height. */
.studio {
  max-width: clamp(60rem, (100dvh - 11.5rem) * 1000 / 620 + 24rem, 104rem);
  margin-inline: auto;
  background: none;
  color: inherit;
  padding: 0 1rem 0.75rem;
}

.studio > header { display: flex; flex-wrap: wrap; align-items: center; gap: 0.5rem 1rem; padding-block: 0.6rem; }
h1 { margin: 0 auto 0 0; font-size: 1.65rem; font-weight: 400; }
h1 em { color: var(--crust); }

.switches { display: flex; gap: 0.15rem; }
.switches [aria-pressed="true"] { background: var(--raised); color: var(--crust); }

[role="tablist"] { gap: 2px; margin: 0; border: 0; box-shadow: none; }
.trophy { width: 1.9rem; height: 1.1rem; }
[role="tab"] { display: grid; justify-items: center; gap: 0; height: auto; font-size: 0.78rem; margin: 0; padding: 0.25rem 0.6rem; border: 0; border-radius: 0.5rem; box-shadow: none; }
[role="tab"][aria-selected="true"] { background: var(--raised); color: var(--crust); }

/* Every stage of a night has a screen, the commentary below it, and a desk at the side. */
.set {
  display: grid;
  grid-template: "screen desk" auto "booth desk" 1fr / minmax(0, 1fr) 21rem;
  gap: 0.75rem 1rem;
  margin: 0;
  padding: 0;
}

.screen {
  grid-area: screen;
  position: relative;
  overflow: hidden;
  border-radius: 0.9rem;
  box-shadow: 0 0 0 1px var(--line), 0 1rem 3rem #0008;
  user-select: none;
}

.screen > svg { display: block; width: 100%; }

.fixture {
  position: absolute;
  bottom: 0;
  left: 50%;
  margin: 0;
  padding: 0.1em 1em;
  translate: -50%;
  border-radius: 0.6em 0.6em 0 0;
  background: #121627;
  font: italic clamp(0.7rem, 1.25vw, 1.1rem) var(--serif);
  white-space: nowrap;
  pointer-events: none;
}

.fixture b { margin-right: 0.8em; color: var(--crust); font: 700 0.72em var(--font-sans); letter-spacing: 0.1em; text-transform: uppercase; }

.desk { grid-area: desk; display: flex; flex-direction: column; gap: 0.6rem; min-width: 0; }
.desk > section { display: grid; gap: 0.35rem; padding: 0.7rem 0.85rem; border-radius: 0.9rem; background: var(--panel); }
.desk p { margin: 0; }
.desk h2 { display: flex; justify-content: space-between; align-items: baseline; margin: 0; font: 1.2rem var(--serif); }
.desk h2 small { color: var(--dim); font: 0.8rem var(--font-sans); }
.advice, .knocks { font-size: 0.8rem; text-align: center; }
.rise-chart { display: block; width: 100%; }

.desk > .report { gap: 0.75rem; padding: 1.1rem; outline: none; font-size: 0.95rem; }
.desk > .report h2 { font-size: 1.9rem; line-height: 1; }
.report > small { color: var(--dim); letter-spacing: 0.12em; text-transform: uppercase; }

.scorecard { display: grid; grid-template-columns: 1fr auto; gap: 0; margin: 0; }
.scorecard > * { margin: 0; padding-block: 0.6rem; border-bottom: 1px solid var(--line); }
.scorecard dt { font-size: inherit; color: var(--dim); font-weight: 400; }
.scorecard dd { font-weight: 700; text-align: right; font-variant-numeric: tabular-nums; }

.figures { display: flex; justify-content: space-between; margin: 0; }
.figures div { display: flex; align-items: baseline; gap: 0.5rem; }
.figures dt { color: var(--dim); font-size: 0.8rem; font-weight: 400; }
.figures dd { margin: 0; font-size: 1.2rem; font-weight: 700; font-variant-numeric: tabular-nums; }

.lit { color: var(--crust); }
.early { color: var(--early); }
.peak { color: var(--peak); }
.late { color: var(--late); }

.controls { display: flex; gap: 0.4rem; }
.controls button { height: 2.75rem; min-width: 2.75rem; border: 1px solid var(--line); border-radius: 0.7rem; background: var(--raised); }
.controls button:not(.icon) { flex: 1 1 auto; }
.controls button:enabled:hover { filter: brightness(1.15); }
.controls button.primary { flex-grow: 3; border: 0; background: var(--crust); color: #2a1c05; font-size: 1rem; font-weight: 700; }

.controls button.captioned { flex: none; flex-direction: column; gap: 0.1rem; padding: 0 0.4rem; font-size: 0.65rem; }
.controls [aria-expanded="true"] { color: var(--crust); }
.controls.wrapping { flex-wrap: wrap; }

dialog { width: min(36rem, 100vw - 2rem); border: 1px solid var(--line); border-radius: 0.9rem; background: var(--panel); color: var(--flour); }
dialog h2 { font: 1.6rem var(--serif); }
.quote { color: var(--flour); font: italic 1.2rem / 1.4 var(--serif); }

/* Notices keep to the side of the desk, and so clear of its buttons. Stet's own lie over the title. */
.toasts { --toasts-inset: auto auto 1rem 1rem; }
#notices, #reload-notice { inset: 0.5rem 0.5rem auto; max-width: min(32rem, 100vw - 1rem); max-height: 4.5rem; margin: 0; font-size: 0.85rem; }
#notices > p { margin-block: 0.4em; }
body:has(> #notices > p) { --toasts-top: 5rem; padding-bottom: 0; }

.breathing { animation: breathe 2.4s ease-in-out infinite alternate; }
.jar { animation: arrive 0.7s ease-out; }
.embers { animation: flicker 1.7s ease-in-out infinite alternate; }
.snore { font-family: var(--serif); font-style: italic; animation: flicker 1.5s ease-in-out infinite alternate; }

@keyframes arrive { from { opacity: 0; translate: 0 -24px; } }
@keyframes breathe { to { scale: 1.04; } }
@keyframes flicker { to { opacity: 0.45; } }

@media (max-height: 46rem) and (min-width: 56rem) {
  .desk { --dial-size: 0.77rem; gap: 0.45rem; }
  .desk > section { gap: 0.2rem; padding-block: 0.5rem; }
}

@media (max-width: 56rem) {
  .studio { padding-inline: 0.5rem; }
  h1 { font-size: clamp(1.1rem, 5vw, 1.65rem); }
  .studio > header { column-gap: 0.25rem; }
  [role="tablist"] { order: 1; width: 100%; }
  [role="tab"] { flex: 1; padding-inline: 0; }
  .set { display: flex; flex-direction: column; gap: 0.5rem; }
  .desk { --dial-size: 1.15rem; display: contents; }
  .desk > .monitor { display: none; }

  /* On a phone that's held sideways, the picture has to fit between the header and the controls. */
  .screen { align-self: center; width: min(100%, max(20rem, (100svh - 11rem) * 1000 / 620)); }

  /* The drawer stays next to the floor, and Play stays in reach. */
  .screen, .drawer, .scorebook { order: -1; }
  .desk > .controls { position: sticky; bottom: 0; padding-block: 0.5rem; background: var(--night); }

  /* The buttons take the whole width here, so toasts hang from the top and stop short of them. */
  .toasts {
    --toasts-inset: var(--toasts-top, 0rem) auto auto 0.5rem;
    max-height: calc(100dvh - var(--toasts-top, 0rem) - 5rem);
    overflow-y: auto;
  }
}

/* The floor stays in sight as the page scrolls, so the dial can come before the drawer. */
@media (max-width: 56rem) and (max-aspect-ratio: 2 / 3) {
  .screen { position: sticky; top: 0; z-index: 2; }
  .screen, .coins { order: -2; }
  .desk > section * { scroll-margin-block: 64vw 4rem; }

  /* The advice has to fit above the controls, so it comes before the chart. */
  .desk > .coins { --dial-size: 1.05rem; gap: 0.2rem; padding-top: 0.5rem; }
  .coins > .rise-chart { order: 1; }
}

@media (prefers-reduced-motion: reduce) {
  * { animation: none !important; }
}
