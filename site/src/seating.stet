// Who is playing, and what to call them.
import ../../share/duel { Duel }
import ../../share/scoring
import ../../share/series { Series }
import ../../src/games { GameView }
import ./claims { Claim, Effect }

pub data Seating { names: List<Text>, my_seat: Int }

pub fn Seating.of(game: GameView) -> Seating {
  Seating { names: game.players.map(player => player.name), my_seat: game.my_seat }
}

pub fn Seating.who(self, seat: Int) -> Text {
  if seat == @my_seat { "You" } else { @names[seat] }
}

fn Seating.whose(self, seat: Int) -> Text {
  if seat == @my_seat { "your" } else { "{@names[seat]}'s" }
}

// Says which claims a pair changes, as in "Ruins Bo's 3 2. Makes your 3 7 true."
pub fn Seating.consequences(self, effect: Effect) -> Text {
  var sentences = List<Text>()
  if not effect.ruined.is_empty() { sentences.push("Ruins {@list_claims(effect.ruined)}.") }
  if not effect.fulfilled.is_empty() {
    sentences.push("Makes {@list_claims(effect.fulfilled)} true.")
  }

  sentences.join(" ")
}

fn Seating.list_claims(self, changed: [Claim]) -> Text {
  listed(changed.map(it => "{@whose(it.seat)} {claims.written(it.pair)}"))
}

// Says whose turn it is, or who won.
pub fn Seating.headline(self, game: Duel) -> Text {
  if game.seat_to_move() is some(seat) {
    return if seat == @my_seat { "Your turn" } else { "{@names[seat]}'s turn" }
  }

  match scoring.winners(Series.of_one(game)) {
    [winner] => if winner == @my_seat { "You won" } else { "{@names[winner]} won" }
    tied => "{listed(tied.map(seat => @who(seat)))} tied"
  }
}

// Joins items as in "Ann, Bo and Cy".
pub fn listed(items: [Text]) -> Text {
  if items.size <= 1 { return items.join("") }
  "{items[..items.size - 1].join(", ")} and {items[items.size - 1]}"
}

// The round that's being played, counting from 1.
pub fn round_number(game: Duel) -> Int { scoring.rounds_scored(game) + 1 }
