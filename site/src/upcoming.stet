// Whom the board shows as waited for. A game in play has already passed over those who resigned,
// but a step of a replay can stop just before a turn that's sat out.
import ../../share/duel { Duel }

// The player to move.
pub fn seat(duel: Duel) -> Int? {
  claim if result is some(mover) { not duel.resigned.has(mover) }
  claim if duel.seat_to_move() is some(mover) and not duel.resigned.has(mover) { result == mover }

  duel.seat_at(try next_turn(duel))
}

// The turn of the player to move, and those after it in its round, apart from any that are sat out.
pub fn turns(duel: Duel) -> List<Int> {
  claim every turn in result { turn >= 0 and not duel.resigned.has(duel.seat_at(turn)) }

  first = next_turn(duel) else return []
  List
    .filled_by(duel.seats - first % duel.seats, i => first + i)
    .filter(turn => not duel.resigned.has(duel.seat_at(turn)))
}

// The first turn to come of a player who's still in.
fn next_turn(duel: Duel) -> Size? {
  spec end = duel.seats * duel.rounds
  claim if result is some(turn) {
    not duel.is_over()
      and duel.turns.size <= turn < end
      and not duel.resigned.has(duel.seat_at(turn))
  }

  claim duel.is_over() or every passed in duel.turns.size..(result else end) {
    duel.resigned.has(duel.seat_at(passed))
  }

  if duel.is_over() { return none }
  for turn in duel.turns.size..duel.seats * duel.rounds {
    if not duel.resigned.has(duel.seat_at(turn)) { return turn }
  }

  none
}
