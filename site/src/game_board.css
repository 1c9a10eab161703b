.game { display: grid; grid-template-columns: minmax(0, 1fr) 19rem; gap: 1rem; align-items: start }
.game > header { grid-column: 1 / -1; display: flex; flex-wrap: wrap; align-items: end; justify-content: space-between; gap: 0.75rem }
.game > .stack { --gap: 1rem }
.match { --gap: 0.5rem }
h1 { font-size: 2rem }

@media (max-width: 56rem) {
  .game { grid-template-columns: minmax(0, 1fr) }

  /* In one column, the scores come before the details. */
  .game > .stack { display: contents }
  .match, .game :global(.sheet), .game :global(.history) { order: 1 }
}

/* On a phone they come first of all, since a headline full of long names can fill the window. */
@media (max-width: 40rem) {
  .game :global(.standings) { order: -1 }
}
