@import "stet/look";

/* Blue ink on warm paper. Green, amber and red are kept for how a claim stands. */
@palette { color: #3b3a98; gray: warm }

:root {
  --font-heading: "Iowan Old Style", Charter, "Palatino Linotype", Georgia, "Liberation Serif", serif;
  --font-digits: ui-monospace, "SF Mono", Menlo, Consolas, "DejaVu Sans Mono", monospace;
}

.brand { font-family: var(--font-heading); font-size: 1.15rem }
.brand img { width: 1.75rem; height: 1.75rem }
.account { flex-wrap: nowrap; white-space: nowrap }
.account a { text-decoration: none }
.slim { max-width: 28rem }

.sign-in { width: 100%; max-width: 24rem; margin-inline: auto }
.signed-out { visibility: hidden }
.sign-in-again { width: 26rem; border: 0; background: none; box-shadow: none }
.sign-in-again[open] { display: grid; gap: 1rem }
.sign-in-again > .row { order: -1 }
.sign-in-again::backdrop { background: var(--background) }
fieldset[name=code] { display: contents }

/* Any of these may have a name or a title that is one long word. */
h1, h2, p, .name { overflow-wrap: anywhere }
.room { width: 100%; max-width: 36rem; margin-inline: auto; --gap: 1.25rem }
.seats > li { align-items: center; gap: 0.75rem }
.seats .name { flex: 1 }
.eyebrow { font-size: 0.75rem; font-weight: 600; letter-spacing: 0.08em; text-transform: uppercase; color: var(--primary-text) }

/* The ring around whatever is waiting for you to move. */
.card.my-turn { border-color: var(--ring); box-shadow: 0 0 0 3px var(--selected) }

.tone-exact { background: var(--success-soft); color: var(--success) }
.tone-short { background: var(--warning-soft); color: var(--warning) }
.tone-over { background: var(--destructive-soft); color: var(--destructive) }
.lede { font-size: 1.15rem; color: var(--muted-foreground) }
.stats { grid-template-columns: repeat(3, 1fr) }
.problem { font-size: 1.4rem }
