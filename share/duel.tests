import ./helpers { pair, played }

test "the lead moves on by one seat each round" {
  duel = played([], seats: 3)
  expect List.filled_by(9, turn => duel.seat_at(turn)) == [0, 1, 2, 1, 2, 0, 2, 0, 1]
}

test "everyone has one turn in every round" {
  (duel, round) = (played([], seats: each(2..=6)), each(0..10))
  order = List.filled_by(duel.seats, place => duel.seat_at(round * duel.seats + place))
  expect order.sorted() == List.filled_by(duel.seats, seat => seat)
}

test "a pair can't be repeated, though its reverse and the opening digits may be written" {
  var duel = played([32])
  expect duel.write(1, 1, pair(32)) fails Refusal.repeated_pair
  duel.write(1, 1, pair(each(23, 27)))
  expect duel.line().pairs.size == 2
}

test "a move is refused out of turn, against any other line, or after the last round" {
  var duel = played([32, 17], rounds: 2)
  expect duel.write(0, 2, pair(44)) fails Refusal.not_your_turn
  expect duel.write(1, each(-1, 1, 3), pair(44)) fails Refusal.older_line
  duel.write(1, 2, pair(44))
  duel.write(0, 3, pair(55))
  expect duel.write(0, 4, pair(66)) fails Refusal.game_over
  expect duel.skip(4) fails Refusal.game_over
  expect duel.resign(0) fails Refusal.game_over
}

test "a player who has resigned sits out their turns" {
  var duel = played([32], seats: 3)
  duel.resign(1)
  expect duel.resign(1) fails Refusal.already_resigned
  duel.skip(2)
  expect duel.turns == [:wrote(pair(32)), :sat_out, :skipped, :sat_out]
  expect duel.seat_to_move() == 2
}

test "a game is over once a single player is left" {
  var duel = played([32], seats: 3)
  duel.resign(0)
  expect not duel.is_over()
  duel.resign(1)
  expect duel.is_over() and duel.seat_to_move() is none
}

test "nobody sits out a turn once the game is over" {
  var last_round = played([32, 17], seats: 3, rounds: 1)
  last_round.resign(0)
  last_round.resign(2)
  expect last_round.turns.size == 2

  // Seat 1 would lead a second round, if there were one.
  var finished = played([32, 17], seats: 3, rounds: 1)
  finished.resign(1)
  finished.write(2, 2, pair(44))
  expect finished.turns.size == 3
}
