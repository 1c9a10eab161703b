.skip { flex-shrink: 1; max-width: 100%; height: auto; min-height: 2rem; white-space: normal; overflow-wrap: anywhere }
