// What must never happen to a player. A rule that allows too much is still proved of every
// mutation, so these prove that the rules in game_rules.stet are enough. No code calls them.
import ../share/duel
import ../share/scoring
import ../share/series { Series }
import ./game { Game }
import ./game_rules { is_fair, is_sound }

// A new game is sound, and no change that the rules allow makes one unsound.
pub proof fn games_stay_sound(was: Game?, now: Game, user_id: Str, time: Moment) {
  require is_fair(was, now, user_id, time)
  require if was is some(before) { is_sound(before) }
  claim is_sound(now)
}

pub proof fn no_point_is_lost(was: Game, now: Game?, user_id: Str, time: Moment, seat: Int) {
  require is_fair(was, now, user_id, time)
  claim if was.play?.duel is some(earlier) {
    now?.play?.duel is some(later)
      and scoring.points_collected(later, seat) >= scoring.points_collected(earlier, seat)
  }

  if was.play?.duel is some(earlier) and now?.play?.duel is some(later) {
    scoring.scores_never_fall(earlier, later, seat)
  }
}

// A finished game keeps its players and its turns, and so its scores and its winners.
pub proof fn results_are_final(was: Game, now: Game?, user_id: Str, time: Moment) {
  require is_fair(was, now, user_id, time) and was.is_over()
  claim now is some(after) and after.players == was.players and after.play == was.play
}

// Nothing that's done to a game hides it from its host's limit, or puts it on someone else's. The
// one way to win back its place is for the host to call it off before it begins.
pub proof fn games_go_on_counting(was: Game, now: Game?, user_id: Str, time: Moment) {
  require is_fair(was, now, user_id, time)
  claim if now is some(after) {
    every host: Text {
      every later: Moment {
        after.counts_against(host, later) == was.counts_against(host, later)
      }
    }
  } else {
    was.is_hosted_by(user_id) and not was.has_begun()
  }
}

// Someone who has resigned, or who has no seat, can't write, skip or resign for anyone.
pub proof fn onlookers_change_no_turn(was: Game, now: Game?, user_id: Str, time: Moment) {
  require is_fair(was, now, user_id, time) and is_sound(was)
  claim if was.play?.duel is some(earlier)
      and every seat, player in was.players { player != user_id or earlier.resigned.has(seat) } {
    now?.play == was.play
  }
}

// A game only ends when its rounds are played or one player is left, and then it has a winner.
pub proof fn games_end_fairly(game: Game) {
  require is_sound(game)
  claim if game.play?.duel is some(current) and current.is_over() {
    (current.turns.size == current.seats * current.rounds or current.players_left() == 1)
      and any seat in 0..current.seats { scoring.is_winner(Series.of_one(current), seat) }
  }

  if game.play?.duel is some(current) and current.is_over() {
    duel.each_resignation_frees_a_seat(current.resigned, current.seats)
    scoring.someone_wins(Series.of_one(current))
  }
}
