.tools { display: flex; flex-wrap: wrap; justify-content: center; gap: 0.5rem }

.caption { margin: 0; text-align: center; font-size: 0.9rem; color: #e6d5bd }
.caption b { color: var(--brass) }
.tools[inert] { opacity: 0.3 }
