// Who may see a game. Queries and mutations get their games from these functions, and main.stet
// claims that there's no other way to look inside one.
import server/private_rows { Private }
import ./game { Game }

// Returns none unless this user has a seat in the game.
pub fn as_player(stored: Private<Game>, user_id: Str) -> Game? {
  claim if result is some(game) { game.players.has(user_id) }

  game = try stored.read(private_rows.read_as(stored.owner))
  if game.players.has(user_id) { game } else { none }
}
