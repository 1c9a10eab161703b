// A game as it's saved.
import ../share/setup { Setup }

// `players` has user ids, in the order of their seats. The first is the host's.
pub data Game { setup: Setup, players: List<Text> }
