.clock { padding: 0.35rem 0.6rem; font-size: 0.875rem; font-variant-numeric: tabular-nums }
