.unsaved {
  margin: 0 0 0.5rem;
  padding: 0.3rem 0.6rem;
  font-size: 0.9rem;
  line-height: 1.25;
  color: var(--ink);
  background: var(--paper);
  border-left: 5px solid var(--bad);
  border-radius: 8px;
}

/* It's no wider than the page's margin, which no control ever scrolls through. */
.unsaved-tag {
  position: fixed;
  top: 50%;
  left: 0;
  translate: 0 -50%;
  margin: 0;
  padding: 0.6rem 0;
  writing-mode: vertical-rl;
  font-size: 0.8rem;
  font-weight: 700;
  line-height: 1.125rem;
  white-space: nowrap;
  color: #fff;
  background: var(--bad);
  border-radius: 0 6px 6px 0;
}

@media (max-width: 40rem) {
  .unsaved { font-size: 0.8rem }
}
