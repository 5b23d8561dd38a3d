.pass { grid-column: 1 / -1; display: grid; grid-template-columns: repeat(3, minmax(0, 1fr)); gap: 0.3rem }

button {
  display: grid;
  justify-items: center;
  align-content: start;
  gap: 0;
  height: auto;
  padding: 0.35rem 0.2rem;
  font-size: 0.85rem;
  line-height: 1.15;
  white-space: nowrap;
  background: #efe7d4;
  border-radius: 6px;
}

button:hover { background: #f3e3bd }
button[aria-pressed="true"] { background: #f6dfa8; box-shadow: inset 0 0 0 2px var(--ink) }
button[aria-disabled="true"] { opacity: 1; color: var(--faded-ink); background: none; box-shadow: inset 0 0 0 1px #ddd3bd; cursor: not-allowed }
[aria-disabled="true"] .face { filter: grayscale(1); opacity: 0.6 }

.face { width: 2.75rem }
small { font-size: 0.75rem; color: #5c5042 }
.impatient small { font-weight: 700; color: #ad2a10 }

/* A cook's patience runs down by one bar at each hand-over to someone else. */
.patience { display: flex; gap: 2px; margin-top: 0.2rem }
i { width: 0.8rem; height: 0.35rem; background: var(--good); border-radius: 2px }
.spent { background: none; box-shadow: inset 0 0 0 1px var(--bad) }

p { grid-column: 1 / -1; margin: 0; min-height: 2.5em; font-size: 0.8rem; line-height: 1.25; color: var(--faded-ink) }

@media (max-width: 62rem) {
  button { grid-template-columns: auto auto; place-content: start center; justify-items: start; column-gap: 0.3rem; padding: 0.25rem 0.1rem }
  .face { grid-row: span 4; width: clamp(1.5rem, 8vw, 2.25rem) }
  p { min-height: 0; font-size: 0.75rem }
}

/* In forced colors the chosen cook keeps the yellow, and so needs the ink too. */
@media (forced-colors: active) {
  button[aria-pressed="true"] { color: var(--ink) }
  i { border: 3px solid }
  .spent { border-width: 1px }
}
