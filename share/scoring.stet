// Points and winners, which are worked out from a game's turns.
import ./duel { Duel }

pub fn rounds_scored(game: Duel) -> Size { game.turns.size / game.seats }

// What a player collected at the end of a round, where the first round is 0.
pub fn round_points(game: Duel, seat: Int, round: Size) -> Int {
  require round < rounds_scored(game)
  claim result == true_claims(game, seat, (round + 1) * game.seats, (round + 1) * game.seats)

  round_end = (round + 1) * game.seats
  line = game.line_after(round_end)
  var points = 0
  for turn in 0..round_end {
    invariant points == true_claims(game, seat, turn, round_end)

    pair = game.turns[turn].pair() else continue
    if game.seat_at(turn) == seat and line.is_true(pair) { points += 1 }
  }

  points
}

// How many of the first `among` turns are this player's claims that were true after turn `as_of`.
spec fn true_claims(game: Duel, seat: Int, among: Size, as_of: Size) -> Int {
  require among <= as_of <= game.turns.size
  claim result >= 0

  if among == 0 { return 0 }
  turn = among - 1
  counts = game.seat_at(turn) == seat
    and game.turns[turn] is :wrote(pair)
    and game.digits_after(as_of).count(it => it == pair.digit) == pair.count
  true_claims(game, seat, turn, as_of) + (if counts { 1 } else { 0 })
}

// Nothing that's played later changes the points that a round gave.
pub proof fn points_are_kept(earlier: Duel, later: Duel, seat: Int, round: Size) {
  require later.opening == earlier.opening and later.seats == earlier.seats
  require later.turns.starts_with(earlier.turns) and round < rounds_scored(earlier)
  claim round_points(later, seat, round) == round_points(earlier, seat, round) >= 0

  round_end = (round + 1) * earlier.seats
  same_true_claims(earlier, later, seat, round_end, round_end)
}

proof fn same_true_claims(earlier: Duel, later: Duel, seat: Int, among: Size, as_of: Size) {
  require later.opening == earlier.opening and later.seats == earlier.seats
  require later.turns.starts_with(earlier.turns) and among <= as_of <= earlier.turns.size
  claim true_claims(later, seat, among, as_of) == true_claims(earlier, seat, among, as_of)

  if among > 0 { same_true_claims(earlier, later, seat, among - 1, as_of) }
}

pub fn points_by_round(game: Duel, seat: Int) -> List<Int> {
  List.filled_by(rounds_scored(game), round => round_points(game, seat, round))
}

pub fn score(game: Duel, seat: Int) -> Int { points_by_round(game, seat).sum() }

// Several players win if they tie.
pub fn has_won(game: Duel, seat: Int) -> Bool {
  if not game.is_over() or game.resigned.has(seat) { return false }
  for rival in 0..game.seats {
    if not game.resigned.has(rival) and score(game, rival) > score(game, seat) { return false }
  }

  true
}

pub fn winners(game: Duel) -> List<Int> {
  List.filled_by(game.seats, seat => seat).filter(seat => has_won(game, seat))
}
