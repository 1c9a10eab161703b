.composer { gap: 0.6rem }

.keys { display: grid; grid-template-columns: 6.5rem repeat(10, minmax(0, 1fr)); gap: 0.3rem; align-items: center }
.keys button { min-width: 0; height: 2.75rem; padding: 0; font: 700 1.25rem var(--font-digits) }
.keys [aria-pressed=true] { border-color: var(--primary); background: var(--primary); color: var(--primary-foreground) }

.outcome { display: flex; align-items: center; gap: 1rem; margin-top: 0.4rem }
.send { display: flex; flex: none; gap: 0.5rem }
.send > button { flex: 1; height: 2.75rem; padding-inline: 1.5rem }

/* The clock is as tall as the button, so neither is ever in view without the other. */
.send :global(.clock) { display: flex; min-width: 7rem; justify-content: center; border-radius: var(--radius) }

.preview { flex: 1; min-height: 3rem }
.preview p { margin: 0 }

/* A finger needs wider keys, so a phone gets two rows of five. */
@media (max-width: 40rem) {
  .keys { grid-template-columns: repeat(5, 1fr) }
  .keys > span { grid-column: 1 / -1 }
  .keys button { height: 2.5rem }
  .outcome { flex-direction: column; align-items: stretch; gap: 0.5rem }
}
