// Who may see a game. Queries and mutations get their games from these functions, and main.stet
// claims that there's no other way to look inside one.
import calls
import server/private_rows { Private }
import ../share/duel { Duel }
import ../share/invite_code
import ./game { Game }
import ./state { State }

// Returns none unless this user has a seat in the game.
pub fn as_player(stored: Private<Game>, user_id: Str) -> Game? {
  claim if result is some(game) { game.players.has(user_id) }

  game = try stored.read(private_rows.read_as(stored.owner))
  if game.players.has(user_id) { game } else { none }
}

// Returns none unless this is the game's code, and it's still waiting for players.
pub fn as_guest(stored: Private<Game>, code: Str) -> Game? {
  claim if result is some(game) { game.code == code and game.play is none }

  game = try stored.read(private_rows.read_as(stored.owner))
  if game.code == code and not game.has_begun() { game } else { none }
}

// A stranger gets the same answer as for a game that doesn't exist.
pub fn own_game(db: State, user_id: Str, id: Str) -> Game {
  claim succeeds == (db.game(id) is some(saved) and saved.players.has(user_id))
  claim if succeeds { db.game(id) is some(saved) and identical(result, saved) }

  if db.games.get(id) is some(stored) and as_player(stored, user_id) is some(game) { return game }
  fail calls.not_found("You aren't in that game. It may have been called off.")
}

// Every game that this user has a seat in, with its id, newest first.
pub fn own_games(db: State, user_id: Str) -> List<(Text, Game)> {
  var found = List<(Text, Game)>()
  for row in db.games.all_with_key(it => it.player, user_id).reversed() {
    if as_player(row.value(), user_id) is some(game) { found.push((row.key(), game)) }
  }

  found
}

// How many games count toward this user's limit on hosting.
pub fn count_hosted(db: State, user_id: Str, now: Moment) -> Int {
  spec hosted = db.hosted_lately(user_id, now)
  claim result == hosted.size

  ids = db.games.all_with_key(it => it.player, user_id).keys().filter(id => {
    db.games.get(id) is some(stored)
      and as_player(stored, user_id) is some(game)
      and game.counts_against(user_id, now)
  })

  // Neither list repeats an id, and each has all of the other's, so they're the same size.
  proof pigeonhole(ids, id => id, hosted)
  proof pigeonhole(hosted, id => id, ids)
  ids.size
}

// A game of this user's that hasn't begun.
pub fn waiting_game(db: State, user_id: Str, id: Str) -> Game {
  game = own_game(db, user_id, id)
  if game.has_begun() { fail calls.invalid("The game has already begun.") }
  game
}

pub fn waiting_game_as_host(db: State, user_id: Str, id: Str) -> Game {
  game = waiting_game(db, user_id, id)
  if not game.is_hosted_by(user_id) { fail calls.forbidden("Only the host can do that.") }
  game
}

// The game that a code leads to, with its id. A player's code goes on working once it has begun.
pub fn invited_game(db: State, user_id: Str, typed_code: Str) -> (Text, Game) {
  claim if succeeds {
    db.game(result.0) is some(saved) and identical(result.1, saved)
  }

  claim if succeeds and not result.1.players.has(user_id) {
    result.1.code == invite_code.normalized(typed_code)
      and result.1.play is none
      and not result.1.removed.has(user_id)
  }

  code = invite_code.normalized(typed_code)
  if db.games.find(it => it.code, code) is some((id, _)) and db.games.get(id) is some(stored) {
    if as_player(stored, user_id) is some(game) { return (id, game) }
    if as_guest(stored, code) is some(game) {
      if game.removed.has(user_id) { fail calls.forbidden("The host removed you from that game.") }
      return (id, game)
    }
  }

  fail calls.not_found("No game is waiting with that code. It may have begun, or been called off.")
}

// Only a rival who is still in the game may skip the player to move.
pub fn check_may_skip(duel: Duel, seat: Int) {
  if duel.resigned.has(seat) { fail calls.forbidden("You've resigned from this game.") }
  if duel.seat_to_move() == seat { fail calls.forbidden("You can't skip your own turn.") }
}
