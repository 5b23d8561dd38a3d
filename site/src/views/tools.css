.tools { display: flex; flex-wrap: wrap; justify-content: center; gap: 0.5rem }
.tools[inert] { opacity: 0.3 }

@media (max-width: 78rem) {
  .tools { flex-wrap: nowrap; gap: 0.25rem }

  button {
    flex: 0 1 5.5rem;
    flex-direction: column;
    gap: 0.15rem;
    min-width: 0;
    height: auto;
    padding: 0.35rem 0.15rem;
    font-size: 0.72rem;
    line-height: 1.1;
    white-space: normal;
  }
}
