.board { --gap: 1rem }
.line { display: flex; flex-wrap: wrap; gap: 0.5rem }
.line.long { --digit-size: 1.5rem; gap: 0.3rem }

.tally { display: grid; grid-template-columns: repeat(10, 1fr); gap: 0.25rem; padding-top: 1rem; border-top: 1px solid var(--border) }
.tally button { display: grid; justify-items: center; gap: 0; min-width: 0; padding: 0.25rem 0; border-radius: 0.5rem; background: var(--muted) }
.tally b { font: 700 1.15rem var(--font-digits) }
.tally span { font-size: 0.85rem; font-weight: 600; color: var(--primary-text) }
.tally .absent b, .tally .absent span { font-weight: 400; color: var(--muted-foreground) }
.tally [aria-pressed=true] { background: var(--primary) }
.tally [aria-pressed=true] :is(b, span) { color: var(--primary-foreground) }
.hint { margin-top: -0.5rem; font-size: 0.8rem }

@media (max-width: 40rem) {
  .board { padding: 0.75rem }
  .line, .line.long { gap: 0.25rem }
}
