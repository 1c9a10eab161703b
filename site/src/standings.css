.standings { padding: 0.5rem }
ul { display: grid; gap: 0.15rem; margin: 0; padding: 0; list-style: none }
li { display: flex; align-items: center; gap: 0.75rem; margin: 0; padding: 0.5rem 0.75rem; border-radius: 0.5rem }
li.to-move { background: var(--selected) }
li.winner { background: var(--warning-soft) }
li > div { display: grid; flex: 1; min-width: 0 }
.name { font-weight: 600 }
.score { font: 700 1.6rem var(--font-digits) }
.trophy { display: flex; color: var(--warning-mark) }

/* On a phone the replay is below this, so a trophy or a second digit mustn't change a row's height. */
@media (max-width: 40rem) {
  .standings { padding: 0.25rem }
  li { display: grid; grid-template-columns: auto 1fr 1rem 2rem; gap: 0.4rem; padding: 0.2rem 0.5rem; line-height: 1.25 }
  .score { grid-column: 4; justify-self: end }
}
