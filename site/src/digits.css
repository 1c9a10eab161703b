.tile {
  display: grid;
  justify-items: center;
  align-content: start;
  gap: 0.1rem;
  width: fit-content;
  padding: 0.5rem 0.55rem 0.4rem;
  border: 2px solid transparent;
  border-radius: 0.75rem;
  background: var(--secondary);
}

.digits { display: flex; gap: 0.1em; font: 700 var(--digit-size, 2.25rem) / 1.2 var(--font-digits) }
.digit { padding-inline: 0.14em; border-radius: 0.18em }
.caption { font-size: 0.75rem; line-height: 1.25; color: var(--muted-foreground) }
