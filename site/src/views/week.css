.week { width: min(52rem, 100vw - 1.5rem); max-width: none; background: linear-gradient(#1b4740, #0f2b27) }

.heading { display: flex; flex-wrap: wrap; align-items: center; gap: 0 0.75rem }
h2 { margin: 0 auto 0 0; font-size: 1.5rem }
.weeks { display: flex; align-items: center; gap: 0.25rem }
.muted { margin: 0; color: #c9d8cf }

ol { display: flex; flex-wrap: wrap; justify-content: center; row-gap: 0.75rem; margin: 0.5rem 0 0; padding: 0; list-style: none }
li { flex: 0 0 max(25%, 9.5rem); margin: 0 }

/* Each towel hangs on its own length of line, and the lengths meet. */
a {
  display: grid;
  grid-template-rows: 1fr auto auto;
  justify-items: center;
  box-sizing: border-box;
  height: 100%;
  padding: 0.5rem 0;
  color: var(--paper);
  text-decoration: none;
  background: linear-gradient(#cbbd9e 0 0) 0 0.95rem / 100% 2px no-repeat;
  border-radius: 8px;
}

a:hover, a[aria-current] { background-color: rgb(255 255 255 / 0.09) }
.towel { width: calc(var(--columns) * 1.45rem); margin-bottom: 0.3rem }
.unplayed { filter: brightness(0.8) }
small { color: #c9d8cf }
.star { color: var(--brass) }

@media (max-width: 40rem) {
  .weeks { order: 1; flex-basis: 100%; justify-content: center }
  li { flex-basis: 50% }
  .towel { width: calc(var(--columns) * 1.25rem) }
}

@media (forced-colors: active) {
  .week { background: Canvas }
  a[aria-current] { forced-color-adjust: auto; border: 3px solid Highlight }
}
