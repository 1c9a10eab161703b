import ./duel { Seats }
import ./helpers { match_after, played, refusal_in, resign, write_all }
import ./paper { PaperSeries }
import ./scoring
import ./setup { Opening, Rounds }

test "each seat leads a game in turn, and the lead still moves on each round" {
  six: List<Int> = [11, 12, 13, 14, 15, 16]
  series = match_after(six + six + six, seats: 3, rounds: 2)
  expect series.is_over()
  expect series.duels().map(duel => List.filled_by(6, turn => duel.seat_at(turn)))
    == [[0, 1, 2, 1, 2, 0], [1, 2, 0, 2, 0, 1], [2, 0, 1, 0, 1, 2]]
}

test "the next game is a fresh line, and a single game has none" {
  finished = played([32, 14], rounds: 1)
  expect match_after([32, 14]).duels()
    == [copy finished, Duel { opening: [2, 7, 2], seats: 2, rounds: 1, lead: 1 }]
  expect Series.of_one(played([], rounds: 1)).after_move(finished).duels() == [finished]
}

test "a game that a resigned player would have led is played, and they sit out" {
  var series = match_after([32, 14], seats: 3)
  resign(edit series, 2)
  write_all(edit series, [27, 15])
  expect series.earlier.size == 2 and series.duel.turns == [:sat_out]
  expect series.duel.seat_to_move() == 0
}

test "no further game begins once one player is left" {
  var series = match_after([32], seats: 3)
  for seat in [0, 2] { resign(edit series, seat) }
  expect series.is_over() and series.earlier.is_empty()
}

test "a whole match or game goes as it does on paper" (
  format: Format,
  opening: Opening,
  seats: Seats,
  rounds: Rounds,
) {
  var series = Series { format, duel: Duel { opening, seats, rounds } }
  var on_paper = PaperSeries(format, opening, seats, rounds)
  while not on_paper.is_over() {
    (games_seen, step) = on_paper.likely_step()
    expect refusal_in(edit series, games_seen, step) == on_paper.play(games_seen, step)
    expect series.duels().map(duel => (duel.line().pairs, duel.turns.size, duel.seat_to_move()))
      == on_paper.games().map(it => (it.claims.map(made => made.pair), it.turns, it.to_move()))
    expect series.is_over() == on_paper.is_over()
    expect List.filled_by(seats, seat => scoring.total(series, seat)) == on_paper.totals()
    expect scoring.winners(series) == on_paper.winners()
  }
}
