/* The margin leaves room for the notice that a match keeps in view. */
.replay { padding-block: 0.75rem; scroll-margin-top: 4.5rem }
input { flex: 1; width: 4rem }
span { min-width: 6rem; text-align: end }
