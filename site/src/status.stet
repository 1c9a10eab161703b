// The words for how a game or a match stands.
import ../../share/scoring
import ../../share/series { Series }
import ./seating { Seating }
import ./words

// Says whose turn it is, or who won.
pub fn headline(series: Series, seats: Seating) -> Text {
  if series.duel.seat_to_move() is some(seat) {
    return if seat == seats.my_seat { "Your turn" } else { "{seats.names[seat]}'s turn" }
  }

  outcome = match scoring.winners(series) {
    [winner] => if winner == seats.my_seat { "You won" } else { "{seats.names[winner]} won" }
    tied => "{words.listed(tied.map(seat => seats.who(seat)))} tied"
  }

  if series.is_match() { "{outcome} the match" } else { outcome }
}

// Says how far play has come, as in "Game 2 of 3 · Round 1 of 6".
pub fn stage(series: Series) -> Text {
  round: Text = if series.duel.is_over() {
    if series.is_match() { "Match over" } else { "Game over" }
  } else {
    "Round {scoring.rounds_scored(series.duel) + 1} of {series.duel.rounds}"
  }

  if series.is_match() { "{game_number(series)} · {round}" } else { round }
}

pub fn game_number(series: Series) -> Text {
  "Game {series.earlier.size + 1} of {series.duel.seats}"
}
