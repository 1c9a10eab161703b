// Builds pairs, duels and matches for tests, and takes a step in them beside the game on paper.
import ./duel { Duel, Refusal, Seats }
import ./line { Pair }
import ./paper { Paper, Step }
import ./series { Series }
import ./setup { Rounds }

// Reads a pair as it's written, so 32 is the claim of three twos.
pub fn pair(written: Int) -> Pair { Pair { count: written / 10, digit: written % 10 } }

// Plays these pairs in turn, on a line that begins 2 7 2.
pub fn played(pairs: [Int], seats: Seats = 2, rounds: Rounds = 3) -> Duel {
  var duel = Duel { opening: [2, 7, 2], seats, rounds }
  for written in pairs {
    duel.write(duel.seat_at(duel.turns.size), duel.turns.size, pair(written))
  }

  duel
}

// Plays these pairs in turn, in a match whose lines begin 2 7 2.
pub fn match_after(pairs: [Int], seats: Seats = 2, rounds: Rounds = 1) -> Series {
  var series = Series { format: :whole_match, duel: played([], seats: seats, rounds: rounds) }
  write_all(edit series, pairs)
  series
}

pub fn write_all(edit series: Series, pairs: [Int]) {
  for written in pairs {
    turn = series.duel.turns.size
    step = Step.write(series.duel.seat_at(turn), turn, pair(written))
    expect refusal_in(edit series, series.earlier.size, step) is none
  }
}

pub fn resign(edit series: Series, seat: Int) {
  expect refusal_in(edit series, series.earlier.size, :resign(seat)) is none
}

pub fn refusal_in(edit series: Series, games_seen: Int, step: Step) -> Refusal? {
  if step is not :resign(_) {
    series.check_up_to_date(games_seen) catch why { return why }
  }

  var duel = copy series.duel
  if refusal_of(edit duel, step) is some(why) { return why }
  series = series.after_move(duel)
  none
}

// Takes the step in the real game and on paper, which have to agree on whether it's refused.
pub fn play_both(edit duel: Duel, edit paper: Paper, step: Step) {
  expect refusal_of(edit duel, step) == paper.play(step)
}

fn refusal_of(edit duel: Duel, step: Step) -> Refusal? {
  {
    match step {
      :write(seat, seen, pair) => duel.write(seat, seen, pair)
      :skip(seen) => duel.skip(seen)
      :resign(seat) => duel.resign(seat)
    }
  } catch why {
    return why
  }

  none
}
