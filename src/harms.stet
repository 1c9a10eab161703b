// What must never happen to a player. A rule that allows too much is still proved of every
// mutation, so these prove that the rules in game_rules.stet are enough. No code calls them.
import ../share/duel
import ../share/scoring
import ../share/series { Series }
import ./game { Game }
import ./game_rules { is_fair, is_sound }

// A new game is sound, and no change that the rules allow makes one unsound.
pub proof fn games_stay_sound(was: Game?, now: Game, user_id: Str, time: Moment) {
  require is_fair(was, now, user_id, time)
  require if was is some(before) { is_sound(before) }
  claim is_sound(now)
}

// Nobody loses a point in the game that's in play, or from their total.
pub proof fn no_point_is_lost(was: Game, now: Game?, user_id: Str, time: Moment, seat: Int) {
  require is_fair(was, now, user_id, time)
  claim if was.series() is some(before) {
    now?.series() is some(after)
      and scoring.points_collected(after.duel_at(before.earlier.size), seat)
        >= scoring.points_collected(before.duel, seat)
      and scoring.total_collected(after, seat) >= scoring.total_collected(before, seat)
  }

  if was.series() is some(before) and now?.series() is some(after) {
    scoring.scores_never_fall(before.duel, after.duel_at(before.earlier.size), seat)
  }
}

// A finished game keeps its players and its turns, and so its scores and its winners.
pub proof fn results_are_final(was: Game, now: Game?, user_id: Str, time: Moment) {
  require is_fair(was, now, user_id, time) and was.is_over()
  claim now is some(after) and after.players == was.players and after.play == was.play
}

// Nor does a finished game of a match change while the later ones are played.
pub proof fn earlier_games_are_final(was: Game, now: Game?, user_id: Str, time: Moment) {
  require is_fair(was, now, user_id, time)
  claim if was.play is some(before) {
    now?.play is some(after)
      and now?.players == was.players
      and after.earlier.starts_with(before.earlier)
  }
}

// Nothing that's done to a game hides it from its host's limit, or puts it on someone else's. The
// one way to win back its place is for the host to call it off before it begins.
pub proof fn games_go_on_counting(was: Game, now: Game?, user_id: Str, time: Moment) {
  require is_fair(was, now, user_id, time)
  claim if now is some(after) {
    every host: Text {
      every later: Moment {
        after.counts_against(host, later) == was.counts_against(host, later)
      }
    }
  } else {
    was.is_hosted_by(user_id) and not was.has_begun()
  }
}

// A link that has been sent goes on leading to the same host's game. Only they can change its
// settings, and never once it has begun or under a guest who has sat down to them.
pub proof fn settings_are_safe(was: Game, now: Game, user_id: Str, time: Moment) {
  require is_fair(was, now, user_id, time)
  claim now.code == was.code and now.players[0] == was.players[0]
  claim if now.setup != was.setup {
    was.players == [Text(user_id)] and was.play is none and now.play is none
  }
}

// Someone who has resigned, or who has no seat, can't write, skip or resign for anyone.
pub proof fn onlookers_change_no_turn(was: Game, now: Game?, user_id: Str, time: Moment) {
  require is_fair(was, now, user_id, time) and is_sound(was)
  claim if was.play?.duel is some(old_duel)
      and every seat, player in was.players { player != user_id or old_duel.resigned.has(seat) } {
    now?.play == was.play
  }
}

// A game only ends when its rounds are played or one player is left, and then it has a winner.
pub proof fn games_end_fairly(game: Game) {
  require is_sound(game)
  claim if game.series() is some(series) and game.is_over() {
    (series.duel.turns.size == series.duel.seats * series.duel.rounds
        or series.duel.players_left() == 1)
      and any seat in 0..series.duel.seats { scoring.is_winner(series, seat) }
  }

  if game.series() is some(series) and game.is_over() {
    duel.each_resignation_frees_a_seat(series.duel.resigned, series.duel.seats)
    scoring.someone_wins(series)
  }
}

// A match is never left between games, and never has two going. It's only over once it has had a
// game for each player, or has one player left.
pub proof fn one_game_is_in_play(game: Game, series: Series) {
  require is_sound(game) and game.series() == series

  spec all = if series.is_match() { game.players.size } else { 1 }
  claim every finished in series.earlier { finished.turns.size == finished.seats * finished.rounds }
  claim series.duels().count(it => not it.is_over()) == if game.is_over() { 0 } else { 1 }
  claim series.duels().size <= all and series.is_over() == game.is_over()
  claim if game.is_over() {
    series.duels().size == all or series.duel.players_left() == 1
  }

  duel.each_resignation_frees_a_seat(series.duel.resigned, series.duel.seats)
}

// In a match that's played to its end, each turn falls to each player in just one of the games, and
// all of them have the same opening digits and rounds.
pub proof fn everyone_has_each_place_once(game: Game, series: Series, seat: Int, turn: Size) {
  require is_sound(game) and game.series() == series and 0 <= seat < game.players.size
  require series.is_match() and game.is_over() and series.duel.players_left() > 1
  claim series.duels().count(it => it.seat_at(turn) == seat) == 1
  claim every it in series.duels() {
    (it.opening, it.rounds) == (series.duel.opening, series.duel.rounds)
  }

  one_game_is_in_play(game, series)
  (duels, seats) = (series.duels(), series.duel.seats)
  lead = (seat + seats - (turn / seats + turn % seats) % seats) % seats
  prove every i, it in duels { (it.seat_at(turn) == seat) == (i == lead) }
  count_differs_at(duels, lead, it => it.seat_at(turn) == seat, _ => false)
}
