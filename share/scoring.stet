// Points and winners, which are worked out from a game's turns.
import ./duel { Duel }
import ./series { Series }

pub fn rounds_scored(duel: Duel) -> Size { duel.turns.size / duel.seats }

// What a player collected at the end of a round, where the first round is 0.
pub fn round_points(duel: Duel, seat: Int, round: Size) -> Int {
  require round < rounds_scored(duel)
  claim result == true_claims(duel, seat, (round + 1) * duel.seats, (round + 1) * duel.seats)

  round_end = (round + 1) * duel.seats
  line = duel.line_after(round_end)
  var points = 0
  for turn in 0..round_end {
    // So far, this has counted the earlier turns' claims, each against the line at the round's end.
    invariant points == true_claims(duel, seat, turn, round_end)

    pair = duel.turns[turn].pair() else continue
    if duel.seat_at(turn) == seat and line.is_true(pair) { points += 1 }
  }

  points
}

// How many of the first `among` turns are this player's claims that were true after turn `as_of`.
spec fn true_claims(duel: Duel, seat: Int, among: Size, as_of: Size) -> Int {
  require among <= as_of <= duel.turns.size
  claim result >= 0

  if among == 0 { return 0 }
  turn = among - 1
  counts = duel.seat_at(turn) == seat
    and duel.turns[turn] is :wrote(pair)
    and duel.digits_after(as_of).count(it => it == pair.digit) == pair.count
  true_claims(duel, seat, turn, as_of) + (if counts { 1 } else { 0 })
}

// Nothing that's played later changes the points that a round gave.
pub proof fn points_are_kept(old_duel: Duel, new_duel: Duel, seat: Int, round: Size) {
  require new_duel.opening == old_duel.opening
    and new_duel.seats == old_duel.seats
    and new_duel.lead == old_duel.lead
  require new_duel.turns.starts_with(old_duel.turns) and round < rounds_scored(old_duel)
  claim round_points(new_duel, seat, round) == round_points(old_duel, seat, round) >= 0

  round_end = (round + 1) * old_duel.seats
  same_true_claims(old_duel, new_duel, seat, round_end, round_end)
}

proof fn same_true_claims(old_duel: Duel, new_duel: Duel, seat: Int, among: Size, as_of: Size) {
  require new_duel.opening == old_duel.opening
    and new_duel.seats == old_duel.seats
    and new_duel.lead == old_duel.lead
  require new_duel.turns.starts_with(old_duel.turns) and among <= as_of <= old_duel.turns.size
  claim true_claims(new_duel, seat, among, as_of) == true_claims(old_duel, seat, among, as_of)

  if among > 0 { same_true_claims(old_duel, new_duel, seat, among - 1, as_of) }
}

pub fn points_by_round(duel: Duel, seat: Int) -> List<Int> {
  claim result.size == duel.turns.size / duel.seats
  claim every round, points in result {
    points == true_claims(duel, seat, (round + 1) * duel.seats, (round + 1) * duel.seats)
  }

  List.filled_by(rounds_scored(duel), round => round_points(duel, seat, round))
}

// A point for each of this player's claims that was true at the end of each of the first rounds.
spec fn points_in_first(duel: Duel, seat: Int, rounds: Size) -> Int {
  require rounds <= duel.turns.size / duel.seats
  claim result >= 0

  if rounds == 0 { return 0 }
  round_end = rounds * duel.seats
  points_in_first(duel, seat, rounds - 1) + true_claims(duel, seat, round_end, round_end)
}

// Only a round in which every turn has been played gives points.
pub spec fn points_collected(duel: Duel, seat: Int) -> Int {
  points_in_first(duel, seat, duel.turns.size / duel.seats)
}

pub fn score(duel: Duel, seat: Int) -> Int {
  claim result == points_collected(duel, seat)

  points_by_round(duel, seat).sum()
}

// A player's points from all of the games so far.
pub spec fn total_collected(series: Series, seat: Int) -> Int {
  series.earlier.sum(duel => points_collected(duel, seat)) + points_collected(series.duel, seat)
}

pub fn total(series: Series, seat: Int) -> Int {
  claim result == total_collected(series, seat)

  series.earlier.sum(duel => score(duel, seat)) + score(series.duel, seat)
}

// The most that a player has collected in any one of the games.
pub fn best_score(series: Series, seat: Int) -> Int {
  claim any duel in series.duels() { result == points_collected(duel, seat) }
  claim every duel in series.duels() { result >= points_collected(duel, seat) }

  series.duels().map(duel => score(duel, seat)).max() else panic("a series has a game")
}

// The last game is over, this player is still in, and nobody else who is has a higher total.
pub spec fn is_winner(series: Series, seat: Int) -> Bool {
  series.is_over() and not series.duel.resigned.has(seat) and every rival in 0..series.duel.seats {
    series.duel.resigned.has(rival)
      or total_collected(series, rival) <= total_collected(series, seat)
  }
}

// Several players win if they tie.
pub fn winners(series: Series) -> List<Int> {
  claim every seat in result { 0 <= seat < series.duel.seats and is_winner(series, seat) }
  claim every seat in 0..series.duel.seats {
    if is_winner(series, seat) { result.has(seat) }
  }

  claim result.all_distinct(seat => seat)

  if not series.is_over() { return [] }
  totals = List.filled_by(series.duel.seats, seat => total(series, seat))
  still_in =
    List.filled_by(totals.size, seat => seat).filter(seat => not series.duel.resigned.has(seat))
  still_in.filter(seat => still_in.all(rival => totals[rival] <= totals[seat]))
}

// Nobody loses a point that they've collected.
pub proof fn scores_never_fall(old_duel: Duel, new_duel: Duel, seat: Int) {
  require new_duel.opening == old_duel.opening
    and new_duel.seats == old_duel.seats
    and new_duel.lead == old_duel.lead
  require new_duel.turns.starts_with(old_duel.turns)
  claim points_collected(new_duel, seat) >= points_collected(old_duel, seat)
}

// However a game or a match ends, someone wins it.
pub proof fn someone_wins(series: Series) {
  require series.is_over() and series.duel.players_left() > 0
  claim any seat in 0..series.duel.seats { is_winner(series, seat) }

  prove is_winner(series, leader_among(series, series.duel.seats))
}

// Of the first seats, the one that's still in with the highest total. It's -1 if all have resigned.
spec fn leader_among(series: Series, seats: Size) -> Int {
  claim result == -1 or (0 <= result < seats and not series.duel.resigned.has(result))
  claim every seat in 0..seats {
    series.duel.resigned.has(seat)
      or (result >= 0 and total_collected(series, seat) <= total_collected(series, result))
  }

  if seats == 0 { return -1 }
  (last, leader) = (seats - 1, leader_among(series, seats - 1))
  is_ahead = leader == -1 or total_collected(series, last) > total_collected(series, leader)
  if is_ahead and not series.duel.resigned.has(last) { last } else { leader }
}
