// Who is playing, and what to call them and their claims.
import ../../src/games { GameView }
import ./claims { Claim, Effect }
import ./words

pub data Seating { names: List<Text>, my_seat: Int }

pub fn Seating.of(game_view: GameView) -> Seating {
  Seating { names: game_view.players.map(player => player.name), my_seat: game_view.my_seat }
}

pub fn Seating.who(self, seat: Int) -> Text {
  if seat == @my_seat { "You" } else { @names[seat] }
}

fn Seating.whose(self, seat: Int) -> Text {
  if seat == @my_seat { "your" } else { "{@names[seat]}'s" }
}

// Says which claims a pair changes, as in "Ruins Bo's 3 2. Makes your 3 7 true."
pub fn Seating.consequences(self, effect: Effect) -> Text {
  var sentences = List<Text>()
  if not effect.ruined.is_empty() { sentences.push("Ruins {@list_claims(effect.ruined)}.") }
  if not effect.fulfilled.is_empty() {
    sentences.push("Makes {@list_claims(effect.fulfilled)} true.")
  }

  sentences.join(" ")
}

fn Seating.list_claims(self, changed: [Claim]) -> Text {
  words.listed(changed.map(it => @name_claim(it)))
}

pub fn Seating.name_claim(self, made: Claim) -> Text {
  "{@whose(made.seat)} {claims.written(made.pair)}"
}
