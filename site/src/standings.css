.standings { padding: 0.5rem }
ul { display: grid; gap: 0.15rem; margin: 0; padding: 0; list-style: none }
li { display: flex; align-items: center; gap: 0.75rem; margin: 0; padding: 0.5rem 0.75rem; border-radius: 0.5rem }
li.to-move { background: var(--selected) }
li.winner { background: var(--warning-soft) }
li > div { display: grid; flex: 1; min-width: 0 }
.name { font-weight: 600 }
.score { font: 700 1.6rem var(--font-digits) }
.trophy { display: flex; color: var(--warning-mark) }
