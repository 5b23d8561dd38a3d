.bar { display: flex; flex-wrap: wrap; align-items: center; gap: 0.25rem 0.5rem }

p { margin: 0 }
.score { margin: 0 0.5rem 0 auto; font-size: 0.9rem; color: #c9d8cf }
.score b { color: var(--brass) }
