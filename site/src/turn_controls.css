.clock { padding: 0.35rem 0.6rem; font-size: 0.875rem; font-variant-numeric: tabular-nums }
.skip { flex-shrink: 1; max-width: 100%; height: auto; min-height: 2rem; white-space: normal; overflow-wrap: anywhere }
