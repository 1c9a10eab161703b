// Who is playing, and what to call them.
import ../../share/scoring
import ../../share/series { Series }
import ../../src/games { GameView }
import ./claims { Claim, Effect }

pub data Seating { names: List<Text>, my_seat: Int }

pub fn Seating.of(game_view: GameView) -> Seating {
  Seating { names: game_view.players.map(player => player.name), my_seat: game_view.my_seat }
}

// This is none until the game begins.
pub fn series_of(game_view: GameView) -> Series? {
  Series { format: game_view.setup.format, earlier: game_view.earlier, duel: try game_view.duel }
}

pub fn Seating.who(self, seat: Int) -> Text {
  if seat == @my_seat { "You" } else { @names[seat] }
}

fn Seating.whose(self, seat: Int) -> Text {
  if seat == @my_seat { "your" } else { "{@names[seat]}'s" }
}

// Says which claims a pair changes, as in "Ruins Bo's 3 2. Makes your 3 7 true."
pub fn Seating.consequences(self, effect: Effect) -> Text {
  var sentences = List<Text>()
  if not effect.ruined.is_empty() { sentences.push("Ruins {@list_claims(effect.ruined)}.") }
  if not effect.fulfilled.is_empty() {
    sentences.push("Makes {@list_claims(effect.fulfilled)} true.")
  }

  sentences.join(" ")
}

fn Seating.list_claims(self, changed: [Claim]) -> Text {
  listed(changed.map(it => @name_claim(it)))
}

pub fn Seating.name_claim(self, made: Claim) -> Text {
  "{@whose(made.seat)} {claims.written(made.pair)}"
}

// Says whose turn it is, or who won.
pub fn Seating.headline(self, series: Series) -> Text {
  if series.duel.seat_to_move() is some(seat) {
    return if seat == @my_seat { "Your turn" } else { "{@names[seat]}'s turn" }
  }

  outcome = match scoring.winners(series) {
    [winner] => if winner == @my_seat { "You won" } else { "{@names[winner]} won" }
    tied => "{listed(tied.map(seat => @who(seat)))} tied"
  }

  if series.is_match() { "{outcome} the match" } else { outcome }
}

// Joins items as in "Ann, Bo and Cy".
pub fn listed(items: [Text]) -> Text {
  if items.size <= 1 { return items.join("") }
  "{items[..items.size - 1].join(", ")} and {items[items.size - 1]}"
}

// Says how far play has come, as in "Game 2 of 3 · Round 1 of 6".
pub fn stage(series: Series) -> Text {
  round: Text = if series.duel.is_over() {
    if series.is_match() { "Match over" } else { "Game over" }
  } else {
    "Round {scoring.rounds_scored(series.duel) + 1} of {series.duel.rounds}"
  }

  if series.is_match() { "{game_number(series)} · {round}" } else { round }
}

pub fn game_number(series: Series) -> Text {
  "Game {series.earlier.size + 1} of {series.duel.seats}"
}
