@import "stet/look";

@palette { color: #e9b44c; gray: warm }

:root {
  --font-heading: "Iowan Old Style", "Palatino Linotype", Palatino, Georgia, "Liberation Serif", serif;
  --font-ticket: ui-monospace, Menlo, Consolas, "Liberation Mono", monospace;
  --linen-front: #f8f2e4;
  --linen-back: #cfdeea;
  --paper: #fbf6ea;
  --ink: #2b2219;
  --faded-ink: #6d6051;
  --brass: #f0bd58;
  --tile: #17403a;
  --good: #178a56;
  --bad: #c92f1f;
}

.kitchen { display: grid; grid-template: auto 1fr / minmax(0, 1fr); min-height: 100dvh; color: var(--paper) }

/* Glazed tiles, laid like bricks. */
.wall {
  padding: 0.6rem 1.5rem 0;
  background:
    linear-gradient(rgb(0 0 0 / 0), rgb(0 0 0 / 0.3)),
    url(./tiles.svg),
    var(--tile);
  border-bottom: 5px solid #1d130c;
}

h1, h2 { font-family: var(--font-heading) }
h1 { margin: 0; font-size: 1.7rem; font-weight: 600; font-style: italic; letter-spacing: 0 }

/* Walnut planks under a lamp. */
.counter {
  display: grid;
  grid-template: "order bench chart" 1fr / var(--card) minmax(0, 1fr) var(--card);
  --card: clamp(15.5rem, 22vw, 19rem);
  gap: 1.25rem;
  padding: 1rem 1.5rem;
  overflow: clip;
  background:
    radial-gradient(ellipse at 50% 45%, rgb(255 200 130 / 0.2), rgb(0 0 0 / 0.4) 85%),
    url(./planks.svg),
    #4b3020;
}

.bench { grid-area: bench; display: grid; grid-template: minmax(16rem, 1fr) / minmax(0, 1fr); gap: 0.5rem }

.paper {
  align-self: center;
  padding: 1rem;
  color: var(--ink);
  background: var(--paper);
  border-radius: 4px;
  box-shadow: 0 6px 18px rgb(0 0 0 / 0.45);
}

.kitchen .primary { min-height: 2.75rem; font-size: 1rem; font-weight: 700; color: var(--ink); background: var(--brass) }
.kitchen .primary:hover { background: #f7cd78 }
.kitchen .primary:disabled { opacity: 1; color: var(--faded-ink); background: #e6dfcf }

.kitchen button:not(.primary, .plain, .ghost, .segmented *) { box-shadow: inset 0 0 0 1px rgb(255 235 200 / 0.14) }

@media (max-width: 62rem) {
  .counter { grid-template: "bench bench" minmax(min(34rem, 90dvh), 1fr) "order chart" / 1fr 1fr }
  .counter .paper { align-self: start }
}

@media (max-width: 40rem) {
  h1 { font-size: 1.35rem }
  .wall { padding: 0.5rem 0.5rem 0 }
  .counter { grid-template: "bench" "order" "chart" / minmax(0, 1fr); align-content: start; gap: 0.6rem; padding: 0.25rem 0.5rem 1rem }
  .bench { grid-template-rows: min(84vw, 22rem); gap: 0.25rem }
}

@media (prefers-reduced-motion: reduce) {
  .kitchen * { animation: none !important }
}

/* The towel outlines the chart's face only while someone is reading the chart. */
.counter:not(:has(.map .cell:focus-visible, .map .cell:hover)) .located { visibility: hidden }

/*
 * These rows make the wall taller, so the chart gives up as much height, to keep the tools in the
 * window. Each is rounded up from its size on a laptop, where a banquet's note takes two lines and
 * the warning that a game isn't saved takes one. views/chart.css adds them up.
 */
.kitchen:has(.banquet-note) .chart { --banquet-note-height: 3rem }
.kitchen:has(.unsaved-tag) .chart { --unsaved-warning-height: 2.5rem }

/* The "Not saved" tag needs a margin on a phone too. */
@media (max-width: 40rem) {
  .kitchen:has(.unsaved-tag) > :is(.wall, main) { padding-left: 1.25rem }
}

/* A fresh stain seeps in. */
@starting-style {
  .just-served:not(.moving) .blot { opacity: 0 }
}
