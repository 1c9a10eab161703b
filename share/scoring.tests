import ./duel { Seats, played }
import ./line { Pair }
import ./setup { Opening, Rounds }

// The line is 272 32 27 | 37 52 | 19 23. Seat 0 wrote 32, 52 and 19.
const whole_game: List<Int> = [32, 27, 37, 52, 19, 23]

test "each true claim scores for its writer, after every round" {
  game = played(whole_game)

  // Round 1 leaves four 2s and two 7s, so 27 is true. Round 2 leaves five 2s and three 7s, so 52
  // and 37 are. Round 3 leaves six 2s, three 7s, one 9 and three 3s, so 19 and 37 are.
  expect points_by_round(game, 0) == [0, 1, 1]
  expect points_by_round(game, 1) == [1, 1, 1]
  expect winners(game) == [1]
}

test "a round isn't scored until everyone has had their turn" {
  expect score(played([32]), 0) == 0
  expect points_by_round(played([32, 19]), 0) == [1]
  expect winners(played([32, 19])).is_empty()
}

test "a tie is a shared win, even at no points" {
  expect winners(played(each([32, 19], [99, 88]), rounds: 1)) == [0, 1]
}

test "a player who resigns can't win, even from the lead" {
  var game = played([32, 88])
  game.resign(0)
  expect score(game, 0) == 1 and winners(game) == [1]
}

type Step = write(Pair) | skip | resign(Seats)

// This keeps the line as text and the scores as running totals, as friends with a pencil would.
test "the scores match a game that's played on paper" (
  opening: Opening,
  seats: Seats,
  rounds: Rounds,
  steps: List<Step>,
) {
  var game = Duel { opening, seats, rounds }
  var paper = opening.map(digit => "{digit}").join("")
  var claims = List<(Int, Pair)>(), totals = List.filled(seats, 0)
  for step in steps {
    seat = game.seat_to_move() else break
    turns_before = game.turns.size
    match step {
      :skip => game.skip(turns_before)
      :resign(number) => game.resign(number % seats) catch :already_resigned {}
      :write(pair) => {
        if claims.any(it => it.1 == pair) { continue }
        game.write(seat, turns_before, pair)
        paper.add("{pair.count}{pair.digit}")
        claims.push((seat, pair))
      }
    }

    for turn_count in turns_before + 1..=game.turns.size {
      if turn_count % seats != 0 { continue }
      for (writer, pair) in claims {
        if paper.split_text("{pair.digit}").list().size - 1 == pair.count { totals[writer] += 1 }
      }
    }

    expect List.filled_by(seats, it => score(game, it)) == totals
    expect winners(game).is_empty() != game.is_over()
  }
}
