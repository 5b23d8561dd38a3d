.help { width: min(50rem, 100vw - 1.5rem); max-width: none; background: linear-gradient(#1b4740, #0f2b27) }

h2 { margin: 0 0 0.75rem; font-size: 1.5rem; outline: none }
ol { display: grid; grid-template-columns: repeat(auto-fit, minmax(13rem, 1fr)); gap: 1.25rem; padding: 0; list-style: none }
li { margin: 0 }
svg { display: block; width: 100%; height: auto; background: #4b3020; border-radius: 8px }
h3 { margin: 0.6rem 0 0.2rem; font-size: 1rem; color: var(--brass) }
li p { margin: 0 }
details { margin-top: 1rem }
footer button { min-width: 9rem }
