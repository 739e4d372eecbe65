.help { width: min(40rem, 100vw - 2rem); max-width: none }
h2 { font-size: 1.25rem; outline: none }
h3 { margin-block: 1rem 0.2rem; font-size: 1rem }
p, ol, ul { margin-block: 0.3rem }
