// What the board shows at each step of a replay. A game in play is shown as its own last step.
import ../../share/duel { Duel }
import ../../share/series { Series }

pub fn can_replay(duel: Duel) -> Bool { duel.is_over() and not duel.turns.is_empty() }

// Where a player is looking. With neither field, that's the end of the latest game, so it follows
// play.
pub data Position {
  earlier_game: Size? = none,  // How many games of a match came before the one that's replayed.
  turn_count: Size? = none,    // How many of its turns are on the board.
}

// The end of the game that has `index` others before it.
pub fn Position.at_end_of(series: Series, index: Size) -> Position {
  Position { earlier_game: if index < series.earlier.size { index } else { none } }
}

fn Position.index_in(self, series: Series) -> Size { @earlier_game else series.earlier.size }

// The whole of the game that this is in.
pub fn Position.duel_in(self, series: Series) -> Duel { series.duel_at(@index_in(series)) }

// How things stood at a position, and whom the board waits for there.
pub data Step {
  series: Series,
  to_move: Int? = none,
  places: List<Int> = [],  // The turns to come in that player's round, from theirs on.
}

pub fn step_at(series: Series, position: Position) -> Step {
  Step.of(series_as_it_was(series, position.index_in(series), position.turn_count))
}

// Every turn has its step, so one can stop just before a turn that's sat out. It then waits for the
// next player who's still in.
fn Step.of(take series: Series) -> Step {
  spec was = old series
  claim result.series == was
  claim if result.to_move is some(mover) { not was.duel.resigned.has(mover) }
  claim if was.duel.seat_to_move() is some(mover) and not was.duel.resigned.has(mover) {
    result.to_move == mover
  }

  claim every turn in result.places {
    turn >= 0 and not was.duel.resigned.has(was.duel.seat_at(turn))
  }

  duel = series.duel
  first = next_turn(duel) else return Step { series }
  to_move = duel.seat_at(first)
  places = List
    .filled_by(duel.seats - first % duel.seats, i => first + i)
    .filter(turn => not duel.resigned.has(duel.seat_at(turn)))
  Step { series, to_move, places }
}

// The first turn to come of a player who's still in.
fn next_turn(duel: Duel) -> Size? {
  spec end = duel.seats * duel.rounds
  claim if result is some(turn) {
    not duel.is_over()
      and duel.turns.size <= turn < end
      and not duel.resigned.has(duel.seat_at(turn))
  }

  claim duel.is_over() or every passed in duel.turns.size..(result else end) {
    duel.resigned.has(duel.seat_at(passed))
  }

  if duel.is_over() { return none }
  for turn in duel.turns.size..duel.seats * duel.rounds {
    if not duel.resigned.has(duel.seat_at(turn)) { return turn }
  }

  none
}

// A match as it stood after this many turns of the game that has `index` others before it.
fn series_as_it_was(series: Series, index: Size, turn_count: Size?) -> Series {
  require index <= series.earlier.size
  claim result.format == series.format and result.earlier == series.earlier[..index]
  spec whole = series.duels()[index]
  claim result.duel == as_it_was(whole, turn_count else whole.turns.size, out_before(series, index))

  // Before the end, those who are out are those who'd left an earlier game, or have sat out a turn.
  claim if turn_count is some(count) and count < whole.turns.size {
    every seat: Int {
      result.duel.resigned.has(seat)
        == (resigned_in_play(whole, seat)
          and ((index > 0 and series.earlier[index - 1].resigned.has(seat))
            or any turn in 0..count {
              whole.turns[turn] is :sat_out and whole.seat_at(turn) == seat
            }))
    }
  }

  duel = series.duel_at(index)
  Series {
    ..series,
    earlier: series.earlier[..index],
    duel: as_it_was(duel, turn_count else duel.turns.size, out_before(series, index)),
  }
}

fn out_before(series: Series, index: Size) -> List<Int> {
  require index <= series.earlier.size

  series.earlier[..index].last()?.resigned else []
}

// The game after this many turns. It isn't known just when a player resigned, so unless they were
// `already_out` as it began, that shows from the first turn that they sat out, or else at the end.
fn as_it_was(duel: Duel, turn_count: Size, already_out: [Int] = []) -> Duel {
  claim if turn_count >= duel.turns.size { result == duel }
  claim if turn_count < duel.turns.size {
    result.turns == duel.turns[..turn_count]
      and (result.opening, result.seats, result.rounds) == (duel.opening, duel.seats, duel.rounds)
      and result.digits_after(turn_count) == duel.digits_after(turn_count)
  }

  // A replay doesn't give away the end, or name a winner, before its last turn.
  claim if turn_count < duel.turns.size <= duel.seats * duel.rounds { not result.is_over() }

  if turn_count >= duel.turns.size { return duel }

  // A resignation that leaves one player is the end of the game, so no step before that shows it.
  in_play = duel.resigned[..min(duel.resigned.size, duel.seats - 2)]
  resigned = in_play.filter(seat => already_out.has(seat) or has_sat_out(duel, seat, turn_count))
  Duel { ..duel, turns: duel.turns[..turn_count], resigned }
}

fn has_sat_out(duel: Duel, seat: Int, turn_count: Size) -> Bool {
  require turn_count <= duel.turns.size

  for turn in 0..turn_count {
    if duel.turns[turn] is :sat_out and duel.seat_at(turn) == seat { return true }
  }

  false
}

// Whether this player resigned and left two or more to play on. If not, that was the game's end.
spec fn resigned_in_play(duel: Duel, seat: Int) -> Bool {
  any i, it in duel.resigned { it == seat and duel.seats - (i + 1) >= 2 }
}
