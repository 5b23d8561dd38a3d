.banquet-rules { display: grid; grid-template-columns: repeat(auto-fit, minmax(13rem, 1fr)); gap: 0.2rem 1.25rem; margin: 0; padding: 0; list-style: none }
li { margin: 0 }
b { color: var(--brass) }

.banquet-note { padding: 0 0.75rem 0.5rem; font-size: 0.85rem; line-height: 1.25 }

@media (max-width: 40rem) {
  .banquet-note { padding-inline: 0.25rem; font-size: 0.75rem }
}
