.cover { display: grid; grid-template-columns: minmax(0, 1fr); justify-items: center; gap: 0.6rem; padding: clamp(0.2rem, 3vh, 2rem) 0; text-align: center }
.cover :global(.portrait) { width: clamp(3rem, 12vh, 6rem); border: 2px solid var(--ink); border-radius: 50%; background: var(--wall) }
h2 { outline: none; font-size: clamp(1.5rem, 5vw, 2rem); overflow-wrap: anywhere }
p { color: var(--faded-ink); font-size: 1.1rem }
button { max-width: 100%; overflow-wrap: anywhere }
