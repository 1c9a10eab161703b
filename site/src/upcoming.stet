// Whom the board shows as waited for. A game in play has already passed over those who resigned,
// but a step of a replay can stop just before a turn that's sat out.
import ../../share/duel { Duel }

// The player to move.
pub fn seat(game: Duel) -> Int? {
  claim if result is some(mover) { not game.resigned.has(mover) }
  claim if game.seat_to_move() is some(mover) and not game.resigned.has(mover) { result == mover }

  game.seat_at(try next_turn(game))
}

// The turn of the player to move, and those after it in its round, apart from any that are sat out.
pub fn turns(game: Duel) -> List<Int> {
  claim every turn in result { turn >= 0 and not game.resigned.has(game.seat_at(turn)) }

  first = next_turn(game) else return []
  List
    .filled_by(game.seats - first % game.seats, i => first + i)
    .filter(turn => not game.resigned.has(game.seat_at(turn)))
}

// The first turn to come of a player who's still in.
fn next_turn(game: Duel) -> Size? {
  spec end = game.seats * game.rounds
  claim if result is some(turn) {
    not game.is_over()
      and game.turns.size <= turn < end
      and not game.resigned.has(game.seat_at(turn))
  }

  claim game.is_over() or every passed in game.turns.size..(result else end) {
    game.resigned.has(game.seat_at(passed))
  }

  if game.is_over() { return none }
  for turn in game.turns.size..game.seats * game.rounds {
    if not game.resigned.has(game.seat_at(turn)) { return turn }
  }

  none
}
