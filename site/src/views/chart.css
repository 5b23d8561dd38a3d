.chart { grid-area: chart; display: grid; gap: 0.5rem; font-size: 0.8rem }

h2 { display: flex; justify-content: space-between; align-items: baseline; margin: 0; font-size: 1.15rem }
h2 small { font: 0.8rem var(--font-sans); color: var(--faded-ink) }

/* It has room for the two sauces that can be wet at once. */
.wet-sauces { min-height: 2rem; line-height: 1rem; font-weight: 600 }
.wet-sauces p { margin: 0 }

.maps { display: flex; flex-wrap: wrap; justify-content: center; gap: 0.3rem 1rem }

.map {
  --cell: 1.7rem;
  position: relative;
  display: grid;
  grid-template-columns: 1rem repeat(var(--columns), var(--cell));
  gap: 1px;
  padding-left: 1.1rem;
}

.map small { place-self: center; font-size: 0.68rem; line-height: 1.2; color: var(--faded-ink) }
.map small:first-of-type { grid-column: 2 }

.side-name {
  position: absolute;
  inset: 0.8rem auto 0 0;
  writing-mode: vertical-rl;
  rotate: 180deg;
  text-align: center;
  text-transform: uppercase;
  letter-spacing: 0.12em;
  font-size: 0.68rem;
}

.cell {
  display: flex;
  flex-wrap: wrap;
  place-content: center;
  gap: 1px;
  width: var(--cell, 0.8rem);
  height: var(--cell, 0.8rem);
  min-height: 0;
  padding: 0;
  border-radius: 2px;
  background: #eee4cd;
}

.back .cell { background-color: var(--linen-back) }
.on-top { box-shadow: inset 0 0 0 1.5px #55626d }
.at-risk { background-image: repeating-linear-gradient(135deg, #0000 0 3px, rgb(201 47 31 / 0.55) 3px 5px) }
.inspected { z-index: 1; outline: 2px solid var(--ink); outline-offset: 0 }

i { flex: none; width: 9px; height: 9px; border: 2px solid; border-radius: 50%; background: currentColor }
i.dry { border-radius: 1px; background: none }

/* However small a cell is, it has room for a square of four dots, or nine, or sixteen. */
.cell i { width: min(9px, 44%); height: min(9px, 44%) }
.cell i:only-child { width: 55%; height: 55% }
.cell:has(i:nth-child(5)) i { width: min(6px, 28%); height: min(6px, 28%); border-width: 1px }
.cell:has(i:nth-child(10)) i { width: min(5px, 19%); height: min(5px, 19%) }

ul { margin: 0; padding: 0 }
li { display: flex; align-items: center; gap: 0.3rem }
.key { display: flex; justify-content: space-between; gap: 0.4rem; font-size: 0.72rem; color: var(--faded-ink) }

/* It has room for the towel's longest list, so that the page doesn't shift as the pointer moves. */
.inspection {
  height: calc(1.8rem + max(4, var(--lines)) * 1rem);
  padding-top: 0.5rem;
  line-height: 1rem;
  border-top: 1px dashed #b3a893;
}

.inspection li { white-space: nowrap }
.inspection p { margin: 0; color: var(--faded-ink) }
h3 { margin: 0 0 0.1rem; font-size: 0.85rem }
h3::first-letter { text-transform: uppercase }

@media (max-width: 40rem) {
  .maps { gap: 0.3rem 0.4rem }
  .map { --cell: min(2rem, (50vw - 4.2rem) / var(--columns)) }
}

/*
 * Beside the towel, the chart has to fit the window's height, so the two maps' ten rows of cells
 * share what everything else leaves. On an evening, that takes about 28rem: 12 for the wall, 2 for
 * the counter's padding, and 14 for the chart's heading, column letters, key and list of stains.
 * A banquet adds its wet sauces and their gap, and style.css adds the wall's two optional rows.
 */
@media (width > 62rem) {
  .banquet { --wet-sauces-height: 2.5rem }
  .map {
    --height-around-cells: calc(28rem + var(--wet-sauces-height, 0rem) + var(--banquet-note-height, 0rem) + var(--unsaved-warning-height, 0rem));
    --cell: clamp(1.25rem, (100dvh - var(--height-around-cells)) / 10, min(2rem, 2.4vw));
  }
  .maps { flex-direction: column; align-items: center }
}

/* Forced colors would drop the shadow and the stripes, so these are drawn in the player's own colors. */
@media (forced-colors: active) {
  .cell, .back .cell { forced-color-adjust: none; border: 1px solid CanvasText; border-radius: 0; background-color: Canvas; outline-color: CanvasText }
  .key { --cell: 1rem }
  .key .cell { flex: none }
  .cell.on-top { border-color: Highlight; box-shadow: inset 0 0 0 2px Highlight }
  .at-risk { background-image: repeating-linear-gradient(135deg, #0000 0 4px, CanvasText 4px 6px) }
  .cell i { border-color: CanvasText; background: Canvas; box-shadow: 0 0 0 1px Canvas }
}
