/* The margin leaves room for the notice that a match keeps in view. */
.replay { padding-block: 0.75rem; scroll-margin-top: 4.5rem }
input { flex: 1; width: 4rem }
span { min-width: 6rem; text-align: end }

/* It stops just clear of the bars at the top and the foot of the window. */
.replay-notice { position: sticky; top: 3.75rem; bottom: 4rem; z-index: 2; flex-wrap: nowrap; justify-content: space-between; padding-block: 0.5rem }

/* This has room for two lines, so that the replay doesn't move when the turn comes. */
p { flex: 1; display: grid; align-content: center; min-height: 2lh; margin: 0 }
