/* The height is fixed so that the towel doesn't change size along with the words. */
.caption {
  display: grid;
  place-items: center;
  height: 2.4rem;
  text-align: center;
  font-size: 0.9rem;
  line-height: 1.25;
  color: #e6d5bd;
}

b { color: var(--brass) }

.advice {
  display: flex;
  align-items: center;
  gap: 0.75rem;
  padding: 0.2rem 0.25rem 0.2rem 0.9rem;
  color: var(--ink);
  background: var(--paper);
  border-radius: 8px;
}

q { font: italic 1rem/1 var(--font-heading) }
button { flex: none }
