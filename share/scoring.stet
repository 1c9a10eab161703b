// Points and winners, which are worked out from a game's turns.
import ./duel { Duel }
import ./series { Series }

pub fn rounds_scored(game: Duel) -> Size { game.turns.size / game.seats }

// What a player collected at the end of a round, where the first round is 0.
pub fn round_points(game: Duel, seat: Int, round: Size) -> Int {
  require round < rounds_scored(game)
  claim result == true_claims(game, seat, (round + 1) * game.seats, (round + 1) * game.seats)

  round_end = (round + 1) * game.seats
  line = game.line_after(round_end)
  var points = 0
  for turn in 0..round_end {
    // So far, this has counted the earlier turns' claims, each against the line at the round's end.
    invariant points == true_claims(game, seat, turn, round_end)

    pair = game.turns[turn].pair() else continue
    if game.seat_at(turn) == seat and line.is_true(pair) { points += 1 }
  }

  points
}

// How many of the first `among` turns are this player's claims that were true after turn `as_of`.
spec fn true_claims(game: Duel, seat: Int, among: Size, as_of: Size) -> Int {
  require among <= as_of <= game.turns.size
  claim result >= 0

  if among == 0 { return 0 }
  turn = among - 1
  counts = game.seat_at(turn) == seat
    and game.turns[turn] is :wrote(pair)
    and game.digits_after(as_of).count(it => it == pair.digit) == pair.count
  true_claims(game, seat, turn, as_of) + (if counts { 1 } else { 0 })
}

// Nothing that's played later changes the points that a round gave.
pub proof fn points_are_kept(earlier: Duel, later: Duel, seat: Int, round: Size) {
  require later.opening == earlier.opening
    and later.seats == earlier.seats
    and later.lead == earlier.lead
  require later.turns.starts_with(earlier.turns) and round < rounds_scored(earlier)
  claim round_points(later, seat, round) == round_points(earlier, seat, round) >= 0

  round_end = (round + 1) * earlier.seats
  same_true_claims(earlier, later, seat, round_end, round_end)
}

proof fn same_true_claims(earlier: Duel, later: Duel, seat: Int, among: Size, as_of: Size) {
  require later.opening == earlier.opening
    and later.seats == earlier.seats
    and later.lead == earlier.lead
  require later.turns.starts_with(earlier.turns) and among <= as_of <= earlier.turns.size
  claim true_claims(later, seat, among, as_of) == true_claims(earlier, seat, among, as_of)

  if among > 0 { same_true_claims(earlier, later, seat, among - 1, as_of) }
}

pub fn points_by_round(game: Duel, seat: Int) -> List<Int> {
  claim result.size == game.turns.size / game.seats
  claim every round, points in result {
    points == true_claims(game, seat, (round + 1) * game.seats, (round + 1) * game.seats)
  }

  List.filled_by(rounds_scored(game), round => round_points(game, seat, round))
}

// A point for each of this player's claims that was true at the end of each of the first rounds.
spec fn points_in_first(game: Duel, seat: Int, rounds: Size) -> Int {
  require rounds <= game.turns.size / game.seats
  claim result >= 0

  if rounds == 0 { return 0 }
  round_end = rounds * game.seats
  points_in_first(game, seat, rounds - 1) + true_claims(game, seat, round_end, round_end)
}

// Only a round in which every turn has been played gives points.
pub spec fn points_collected(game: Duel, seat: Int) -> Int {
  points_in_first(game, seat, game.turns.size / game.seats)
}

pub fn score(game: Duel, seat: Int) -> Int {
  claim result == points_collected(game, seat)

  points_by_round(game, seat).sum()
}

// A player's points from all of the games so far.
pub spec fn total_collected(played: Series, seat: Int) -> Int {
  played.earlier.sum(game => points_collected(game, seat)) + points_collected(played.duel, seat)
}

pub fn total(played: Series, seat: Int) -> Int {
  claim result == total_collected(played, seat)

  played.earlier.sum(game => score(game, seat)) + score(played.duel, seat)
}

// The most that a player has collected in any one of the games.
pub fn best_score(played: Series, seat: Int) -> Int {
  claim any game in played.games() { result == points_collected(game, seat) }
  claim every game in played.games() { result >= points_collected(game, seat) }

  played.games().map(game => score(game, seat)).max() else panic("a series has a game")
}

// The last game is over, this player is still in, and nobody else who is has a higher total.
pub spec fn is_winner(played: Series, seat: Int) -> Bool {
  played.is_over() and not played.duel.resigned.has(seat) and every rival in 0..played.duel.seats {
    played.duel.resigned.has(rival)
      or total_collected(played, rival) <= total_collected(played, seat)
  }
}

// Several players win if they tie.
pub fn winners(played: Series) -> List<Int> {
  claim every seat in result { 0 <= seat < played.duel.seats and is_winner(played, seat) }
  claim every seat in 0..played.duel.seats {
    if is_winner(played, seat) { result.has(seat) }
  }

  claim result.all_distinct(seat => seat)

  if not played.is_over() { return [] }
  totals = List.filled_by(played.duel.seats, seat => total(played, seat))
  still_in =
    List.filled_by(totals.size, seat => seat).filter(seat => not played.duel.resigned.has(seat))
  still_in.filter(seat => still_in.all(rival => totals[rival] <= totals[seat]))
}

// Nobody loses a point that they've collected.
pub proof fn scores_never_fall(earlier: Duel, later: Duel, seat: Int) {
  require later.opening == earlier.opening
    and later.seats == earlier.seats
    and later.lead == earlier.lead
  require later.turns.starts_with(earlier.turns)
  claim points_collected(later, seat) >= points_collected(earlier, seat)
}

// However a game or a match ends, someone wins it.
pub proof fn someone_wins(played: Series) {
  require played.is_over() and played.duel.players_left() > 0
  claim any seat in 0..played.duel.seats { is_winner(played, seat) }

  prove is_winner(played, leader_among(played, played.duel.seats))
}

// Of the first seats, the one that's still in with the highest total. It's -1 if all have resigned.
spec fn leader_among(played: Series, seats: Size) -> Int {
  claim result == -1 or (0 <= result < seats and not played.duel.resigned.has(result))
  claim every seat in 0..seats {
    played.duel.resigned.has(seat)
      or (result >= 0 and total_collected(played, seat) <= total_collected(played, result))
  }

  if seats == 0 { return -1 }
  (last, leader) = (seats - 1, leader_among(played, seats - 1))
  is_ahead = leader == -1 or total_collected(played, last) > total_collected(played, leader)
  if is_ahead and not played.duel.resigned.has(last) { last } else { leader }
}
