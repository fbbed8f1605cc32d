.help { width: min(42rem, 100vw - 1.5rem); max-width: none }

h2, h3 { font-family: var(--font-heading) }
h2 { font-size: 1.35rem; outline: none }
h3 { margin: 1rem 0 0.2rem; font-size: 1.1rem }
p, ol, ul { margin-block: 0 0.4rem }
