.rematch { max-width: 24rem; gap: 0.5rem }
.rematch > button { justify-self: end }
