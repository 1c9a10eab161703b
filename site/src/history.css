.history { max-height: 26rem; overflow-y: auto; padding: 1rem }
h2 { margin: 0; font-size: 1.1rem }
ol { display: grid; gap: 0.5rem; margin: 0; padding: 0; list-style: none }
li, p { margin: 0; overflow-wrap: anywhere }
b { font-family: var(--font-digits); word-spacing: -0.25em; white-space: nowrap }
.note { margin-bottom: 0.75rem; font-size: 0.8rem }
small { display: block }
.round, .game-before { padding: 0.3rem 0.6rem; border-radius: 0.4rem; background: var(--secondary); font-size: 0.8rem; font-weight: 600 }
