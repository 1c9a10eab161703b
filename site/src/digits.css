.tile {
  display: grid;
  grid-template-columns: 1fr;
  justify-items: center;
  align-content: space-between;
  gap: 0.1rem;
  width: fit-content;
  height: auto;
  padding: 0.45rem 0.4rem 0.4rem;
  border: 2px solid transparent;
  border-radius: 0.75rem;
  background: var(--secondary);
  transition: background-color 0.5s, border-color 0.5s, color 0.5s;
}

.digits { display: flex; gap: 0.05em; font: 700 var(--digit-size, 2.25rem) / 1.2 var(--font-digits) }
.digit { padding-inline: 0.14em; border-radius: 0.18em }
.digit.lit { background: var(--primary); color: var(--primary-foreground) }

.verdict { display: flex; align-items: center; gap: 0.15rem; font-size: 0.75rem; font-weight: 600; line-height: 1.25; white-space: nowrap }
.verdict :global(svg) { width: 0.75rem; height: 0.75rem }

/* A long name is cut short, so that every pair's tile is the same width. */
.caption { width: 0; min-width: 100%; text-align: center }
.caption { font-size: 0.75rem; line-height: 1.25; color: var(--muted-foreground) }
.opening .caption { width: auto }
.mine .caption { border-radius: 1rem; background: var(--primary); color: var(--primary-foreground); font-weight: 600 }

.claim, .slot { min-width: calc(var(--digit-size, 2.25rem) * 1.1 + 2.7rem) }
.exact { background: var(--success-soft); color: var(--success); border-color: var(--success-mark) }
.short { background: var(--warning-soft); color: var(--warning) }
.over { background: var(--destructive-soft); color: var(--destructive) }
.over .digits { font-weight: 400 }

.slot { border: 2px dashed var(--border); background: none; color: var(--muted-foreground) }
.slot.next { border-color: var(--ring); color: var(--primary-text) }

/* Five pairs fit across a phone. */
@media (max-width: 40rem) {
  .tile { --digit-size: 1.4rem; padding-inline: 0.2rem }
  .claim, .slot { width: 3.85rem; min-width: 0; padding-inline: 0.1rem }
  .verdict { gap: 0.05rem; font-size: 0.7rem }
}

@media (prefers-reduced-motion: no-preference) {
  .claim { animation: land 0.35s ease-out }
}

@keyframes land { from { transform: translateY(-0.5rem); opacity: 0 } }
