<svg xmlns="http://www.w3.org/2000/svg" viewBox="0 0 32 32"><rect width="32" height="32" rx="7" fill="#3b3a98"/><text x="16" y="22.5" fill="#fff" font-family="monospace" font-size="19" font-weight="700" text-anchor="middle">22</text></svg>
