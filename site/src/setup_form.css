.setup { width: 100%; max-width: 32rem; margin-inline: auto }
.columns { --column-width: 9rem; --gap: 1rem }
.muted { margin: -0.5rem 0 0; font-size: 0.875rem }

.opening-field { display: grid; grid-template-columns: 1fr auto; gap: 1rem; align-items: end }
.opening-field :global(input) { height: 3.25rem; font: 700 1.6rem var(--font-digits); letter-spacing: 0.3em }
.opening-field button { height: 3.25rem }
