.order { grid-area: order; display: grid; gap: 0.7rem }

.cook { display: flex; align-items: center; gap: 0.75rem }
.face { flex: none; width: 5rem }
h2 { margin: 0; font-size: 1.6rem }
hgroup p { margin: 0; font-size: 0.85rem; color: var(--faded-ink) }

blockquote {
  margin: 0;
  padding: 0;
  border: 0;
  font: italic 1.1rem/1.3 var(--font-heading);
  color: inherit;
}

.needs {
  display: grid;
  gap: 0.35rem;
  margin: 0;
  padding: 0.7rem 0 0;
  border-top: 1px dashed #b3a893;
  font-weight: 600;
}

.needs li { display: flex; align-items: center; gap: 0.45rem; color: var(--bad) }
.needs .met { color: var(--good) }
.needs span { color: var(--ink) }

.leaves { margin: 0; font-size: 0.85rem; color: var(--faded-ink) }

footer { display: grid; gap: 0.5rem; padding-top: 0.7rem; border-top: 1px dashed #b3a893 }
.verdict { margin: 0; min-height: 2.6em; font-size: 0.85rem; line-height: 1.3 }

/* At a banquet, the pass has the portraits. */
.banquet { gap: 0.5rem }
.banquet .face { display: none }
.banquet blockquote { font-size: 1rem }

/* In a narrow window the rail says what's needed, which leaves room for the button beside the towel. */
@media (max-width: 62rem) {
  .order { grid-template-columns: auto 1fr; padding: 0.6rem }
  .face { width: 4.5rem }
  hgroup, blockquote, .needs, .leaves { display: none }
  footer { gap: 0.3rem; padding: 0; border: 0 }
  .verdict { min-height: 0 }
  .banquet { grid-template-columns: minmax(0, 1fr); gap: 0.2rem }
  .banquet .cook { display: none }
}
