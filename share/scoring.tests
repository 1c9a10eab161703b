import ./duel { Seats, played }
import ./paper { Paper, play_both }
import ./setup { Opening, Rounds }

// The line is 272 32 27 | 37 52 | 19 23. Seat 0 wrote 32, 52 and 19.
const whole_game: List<Int> = [32, 27, 37, 52, 19, 23]

test "each true claim scores for its writer, after every round" {
  game = played(whole_game)

  // Round 1 leaves four 2s and two 7s, so 27 is true. Round 2 leaves five 2s and three 7s, so 52
  // and 37 are. Round 3 leaves six 2s, three 7s, one 9 and three 3s, so 19 and 37 are.
  expect points_by_round(game, 0) == [0, 1, 1]
  expect points_by_round(game, 1) == [1, 1, 1]
  expect winners(game) == [1]
}

test "a round isn't scored until everyone has had their turn" {
  expect score(played([32]), 0) == 0
  expect points_by_round(played([32, 19]), 0) == [1]
  expect winners(played([32, 19])).is_empty()
}

test "a tie is a shared win, even at no points" {
  expect winners(played(each([32, 19], [99, 88]), rounds: 1)) == [0, 1]
}

test "a player who resigns can't win, even from the lead" {
  var game = played([32, 88])
  game.resign(0)
  expect score(game, 0) == 1 and winners(game) == [1]
}

test "a whole game matches one that's played on paper" (
  opening: Opening,
  seats: Seats,
  rounds: Rounds,
) {
  var game = Duel { opening, seats, rounds }, on_paper = Paper(opening, seats, rounds)
  while not on_paper.is_over() {
    play_both(edit game, edit on_paper, on_paper.likely_step())
    expect (game.turns.size, game.seat_to_move()) == (on_paper.turns, on_paper.to_move())
    expect List.filled_by(seats, seat => score(game, seat)) == on_paper.totals
    expect winners(game) == on_paper.winners()
  }

  expect not winners(game).is_empty()
  finished = copy game
  play_both(edit game, edit on_paper, on_paper.likely_step())
  expect game == finished
}
