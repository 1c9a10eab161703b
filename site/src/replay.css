.replay { padding-block: 0.75rem }
input { flex: 1; width: 4rem }
span { min-width: 6rem; text-align: end }
