.unreadable-save {
  display: flex;
  justify-content: space-between;
  align-items: center;
  gap: 0.75rem;
  margin-bottom: 0.5rem;
  padding: 0.35rem 0.35rem 0.35rem 0.9rem;
  color: var(--ink);
  background: var(--paper);
  border-left: 5px solid var(--brass);
  border-radius: 8px;
}

p { margin: 0; font-size: 0.9rem; line-height: 1.25 }
button { flex: none }
