.game-card { position: relative; margin: 0; --gap: 0.75rem }
.game-card:not(.my-turn):hover { border-color: var(--input) }

.top { display: flex; align-items: start; justify-content: space-between; gap: 0.75rem }
.top .badge { flex: none; display: block; max-width: 50%; white-space: normal; overflow-wrap: anywhere }
h2 { margin: 0; font-size: 1.2rem }
h2 a { color: inherit; text-decoration: none }

/* The link covers the whole card. */
h2 a::after { content: ""; position: absolute; inset: 0 }

.small-line { display: flex; flex-wrap: wrap; gap: 0.25rem; font: 700 1.05rem var(--font-digits) }
.small-line span { padding: 0.15rem 0.35rem; border-radius: 0.35rem }
.small-line span:first-child { background: var(--secondary) }
.progress { margin-top: auto; overflow-wrap: anywhere }
