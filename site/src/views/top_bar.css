.bar { display: flex; flex-wrap: wrap; align-items: center; gap: 0.25rem 0.5rem }

p { margin: 0 }
.score { margin: 0 0.5rem 0 auto; font-size: 0.9rem; color: #c9d8cf }
.score b { color: var(--brass) }

.tagline { margin: 0.35rem 0 0 0.6rem; font: italic 1rem var(--font-heading); color: #c9d8cf }

@media (max-width: 78rem) {
  .tagline { display: none }
}

@media (max-width: 40rem) {
  .bar { display: grid; grid-template-columns: 1fr auto auto; gap: 0 0.3rem }
  h1 { grid-column: 1 / -1 }
  .score { margin: 0; font-size: 0.8rem }
  button { padding-inline: 0.6rem }
}
