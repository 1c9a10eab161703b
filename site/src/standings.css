.standings { padding: 0.5rem }
ul { display: grid; gap: 0.15rem; margin: 0; padding: 0; list-style: none }
li { display: flex; align-items: center; gap: 0.75rem; margin: 0; padding: 0.5rem 0.75rem; border-radius: 0.5rem }
li.to-move { background: var(--selected) }
li.winner { background: var(--warning-soft) }
li > div { display: grid; flex: 1; min-width: 0 }
.name { font-weight: 600 }
.score, .total { font: 700 1.6rem var(--font-digits) }
.trophy { display: flex; color: var(--warning-mark) }

.legend { display: flex; gap: 0.75rem; margin: 0; padding: 0.25rem 0.75rem; font-size: 0.75rem }
.legend b { flex: 1; color: var(--primary-text) }
.legend span, .in-match :is(.score, .total) { flex: none; min-width: 2.25rem; text-align: end }
.in-match .score { font-weight: 400 }

/* On a phone the replay is below this, so a trophy or a second digit mustn't change a row's height. */
@media (max-width: 40rem) {
  .standings { padding: 0.25rem }
  li { display: grid; grid-template-columns: auto 1fr 1rem 2rem; gap: 0.4rem; padding: 0.2rem 0.5rem; line-height: 1.25 }
  .score { grid-column: 4; justify-self: end }

  .legend { gap: 0.4rem; padding: 0.1rem 0.5rem }
  .in-match li { grid-template-columns: auto 1fr 1rem 2.25rem 2.25rem }
  .in-match :is(.score, .total) { font-size: 1.2rem }
}
