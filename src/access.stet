// Who may see a game. Queries and mutations get their games from these functions, and main.stet
// claims that there's no other way to look inside one.
import calls
import server/private_rows { Private }
import ./game { Game }
import ./state { State }

// Returns none unless this user has a seat in the game.
pub fn as_player(stored: Private<Game>, user_id: Str) -> Game? {
  claim if result is some(game) { game.players.has(user_id) }

  game = try stored.read(private_rows.read_as(stored.owner))
  if game.players.has(user_id) { game } else { none }
}

// A stranger gets the same answer as for a game that doesn't exist.
pub fn own_game(db: State, user_id: Str, id: Str) -> Game {
  if db.games.get(id) is some(stored) and as_player(stored, user_id) is some(game) { return game }
  fail calls.not_found("You aren't in that game. It may have been called off.")
}

// Every game that this user has a seat in, with its id, newest first.
pub fn own_games(db: State, user_id: Str) -> List<(Text, Game)> {
  var found = List<(Text, Game)>()
  for row in db.games.all_with_key(it => it.player, user_id).reversed() {
    if as_player(row.value(), user_id) is some(game) { found.push((row.key(), game)) }
  }

  found
}
