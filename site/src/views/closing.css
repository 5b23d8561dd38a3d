.closing {
  display: grid;
  grid-template-columns: 18rem minmax(0, 1fr);
  gap: 1.5rem;
  padding: 1rem 1.5rem;
  overflow: clip;
  background: radial-gradient(ellipse at 60% 35%, rgb(255 214 150 / 0.2), rgb(0 0 0 / 0.5) 80%), url(../../tiles.svg), var(--tile);
  animation: appear 0.7s;
}

@keyframes appear { from { opacity: 0 } }

.bill { display: grid; gap: 0.55rem }
h2 { margin: 0; font-size: 1.7rem; outline: none }
p { margin: 0 }
.praise { font: italic 1.05rem/1.3 var(--font-heading) }
.prompt { font-size: 0.8rem; color: var(--faded-ink) }

dl { display: grid; grid-template-columns: repeat(3, 1fr); gap: 0; margin: 0; padding: 0.4rem 0; border-block: 1px dashed #b3a893 }
dl div { display: flex; flex-direction: column-reverse; align-items: center }
dd { margin: 0; font: 700 1.6rem/1.1 var(--font-heading) }
dt { font-size: 0.75rem; color: var(--faded-ink) }

.stains { margin: 0 -0.4rem; padding: 0; list-style: none }
.stains li { margin: 0 }
.stains button { display: flex; align-items: center; gap: 0.5rem; width: 100%; padding: 0.15rem 0.4rem; font-size: 0.88rem; border-radius: 4px }
.stains:has(li:nth-child(10)) button { padding-block: 0 }
.stains button:hover { background: #efe7d4 }
.stains [aria-pressed="true"], .stains [aria-pressed="true"]:hover { background: #f6dfa8 }
.stains small { margin-left: auto; color: var(--faded-ink) }
i { width: 0.8rem; height: 0.8rem; border-radius: 60% 40% 55% 45% }

footer { display: flex; flex-wrap: wrap; gap: 0.5rem }
footer > * { flex: auto; min-height: 2.75rem; padding-inline: 0.6rem; white-space: nowrap }

.drying { display: grid; align-content: center; gap: 1.25rem }

/* The towels are kept short enough that the controls stay in the window. */
.line { display: flex; justify-content: center; gap: 1.5rem }
figure { position: relative; flex: 1; max-width: max(14rem, (100dvh - 22rem) * var(--ratio)); margin: 0; transform-origin: top; animation: hang 1.6s ease-out }
figure:last-child { animation-duration: 2s }
figcaption { margin-top: 0.4rem; text-align: center; font: italic 1.1rem var(--font-heading); color: #d9e4d8 }

/* The washing line. A percentage margin follows the picture's width, as its pegs do. */
figure::before {
  content: "";
  position: absolute;
  z-index: -1;
  inset: 0 -1.5rem auto;
  margin-top: calc(8% / var(--ratio));
  border-top: 3px solid #cbbd9e;
}

figure { isolation: isolate }

@keyframes hang { 0% { transform: skewX(2.5deg) } 40% { transform: skewX(-1.4deg) } 70% { transform: skewX(0.6deg) } }

.controls { display: flex; flex-wrap: wrap; justify-content: center; align-items: center; gap: 0.75rem 1rem }
.controls input { width: 12rem }
.moment { width: 6.5rem; font-size: 0.9rem }

@media (max-width: 62rem) {
  .closing { grid-template-columns: minmax(0, 1fr); align-content: start }
  .drying { order: -1 }
  .bill { justify-self: center; width: min(100%, 26rem) }
}

@media (max-width: 40rem) {
  .closing { padding: 1rem 0.5rem }
  .line { gap: 0.4rem }
}

/* In forced colors the picked stain keeps the yellow, and so needs the ink too. */
@media (forced-colors: active) {
  .stains [aria-pressed="true"] { color: var(--ink); box-shadow: inset 0 0 0 2px }
  i { forced-color-adjust: none }
}
