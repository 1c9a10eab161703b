import ./duel { Seats }
import ./helpers { match_after, play_both, played, resign }
import ./paper { Paper }
import ./setup { Opening, Rounds }

// The line is 272 32 27 | 37 52 | 19 23. Seat 0 wrote 32, 52 and 19.
const whole_game: List<Int> = [32, 27, 37, 52, 19, 23]

fn winners_of(duel: Duel) -> List<Int> { winners(Series.of_one(duel)) }

test "each true claim scores for its writer, after every round" {
  duel = played(whole_game)

  // Round 1 leaves four 2s and two 7s, so 27 is true. Round 2 leaves five 2s and three 7s, so 52
  // and 37 are. Round 3 leaves six 2s, three 7s, one 9 and three 3s, so 19 and 37 are.
  expect points_by_round(duel, 0) == [0, 1, 1]
  expect points_by_round(duel, 1) == [1, 1, 1]
  expect winners_of(duel) == [1]
}

test "a round isn't scored until everyone has had their turn" {
  expect score(played([32]), 0) == 0
  expect points_by_round(played([32, 19]), 0) == [1]
  expect winners_of(played([32, 19])).is_empty()
}

test "a tie is a shared win, even at no points" {
  expect winners_of(played(each([32, 19], [99, 88]), rounds: 1)) == [0, 1]
}

test "a player who resigns can't win, even from the lead" {
  var duel = played([32, 88])
  duel.resign(0)
  expect score(duel, 0) == 1 and winners_of(duel) == [1]
}

test "the highest total wins a match, once its last game is over, though each won a game" {
  // Seat 0 wins the first game by 3 to 0, and seat 1 the second by 2 to 1.
  first: List<Int> = [32, 99, 88, 15]
  expect winners(match_after(first, rounds: 2)).is_empty()
  finished = match_after(first + [32, 99, 15, 88], rounds: 2)
  expect finished.duels().map(duel => (score(duel, 0), score(duel, 1))) == [(3, 0), (1, 2)]
  expect (total(finished, 0), total(finished, 1)) == (4, 2) and winners(finished) == [0]
}

test "a player who resigns from a match keeps their total, but can't win" {
  var series = match_after([32, 99, 14])
  resign(edit series, 0)
  expect (total(series, 0), total(series, 1)) == (1, 0) and winners(series) == [1]
}

test "a whole game matches one that's played on paper" (
  opening: Opening,
  seats: Seats,
  rounds: Rounds,
) {
  var duel = Duel { opening, seats, rounds }, on_paper = Paper(opening, seats, rounds)
  while not on_paper.is_over() {
    play_both(edit duel, edit on_paper, on_paper.likely_step())
    expect (duel.turns.size, duel.seat_to_move()) == (on_paper.turns, on_paper.to_move())
    expect List.filled_by(seats, seat => score(duel, seat)) == on_paper.totals
    expect winners_of(duel) == on_paper.winners()
  }

  expect not winners_of(duel).is_empty()
  finished = copy duel
  play_both(edit duel, edit on_paper, on_paper.likely_step())
  expect duel == finished
}
