// A game's claims as the page shows them, and the words for them.
import ../../share/duel { Duel }
import ../../share/line { Pair, Standing }
import ../../share/setup { Digit }

// `found` is how many of its digit the line has.
pub data Claim { key turn: Int, seat: Int, pair: Pair, standing: Standing, found: Int }

pub fn claims_of(game: Duel) -> List<Claim> {
  current = game.line()
  var claims = List<Claim>()
  for turn, played in game.turns {
    pair = played.pair() else continue
    (standing, found) = (current.standing(pair), current.count_of(pair.digit))
    claims.push(Claim { turn, seat: game.seat_at(turn), pair, standing, found })
  }

  claims
}

pub fn Claim.verdict(self) -> Text {
  match @standing {
    :exact => "true"
    :short => "{@pair.count - @found} short"
    :over => "{@found - @pair.count} over"
  }
}

pub fn written(pair: Pair) -> Text { "{pair.count} {pair.digit}" }

// Reads a pair aloud, as in "three twos".
pub fn spoken(pair: Pair) -> Text {
  count = if pair.count == 0 { "no" } else { word(pair.count) }
  ending = if pair.count == 1 { "" } else if pair.digit == 6 { "es" } else { "s" }
  "{count} {word(pair.digit)}{ending}"
}

fn word(digit: Digit) -> Str {
  ["zero", "one", "two", "three", "four", "five", "six", "seven", "eight", "nine"][digit]
}

expect spoken(Pair { count: 3, digit: 6 }) == "three sixes"
expect spoken(Pair { count: 1, digit: 6 }) == "one six"
expect spoken(Pair { count: 0, digit: 0 }) == "no zeros"
