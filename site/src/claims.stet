// A game's claims as the page shows them, and the words for them.
import ../../share/duel { Duel }
import ../../share/line { Line, Pair, Standing }
import ../../share/setup { Digit }

// `found` is how many of its digit the line has.
pub data Claim { key turn: Int, seat: Int, pair: Pair, standing: Standing, found: Int }

pub fn claims_of(game: Duel) -> List<Claim> {
  current = game.line()
  var claims = List<Claim>()
  for turn, played in game.turns {
    pair = played.pair() else continue
    claims.push(claim_on(current, turn, game.seat_at(turn), pair))
  }

  claims
}

fn claim_on(current: Line, turn: Int, seat: Int, pair: Pair) -> Claim {
  Claim { turn, seat, pair, standing: current.standing(pair), found: current.count_of(pair.digit) }
}

pub fn Claim.verdict(self) -> Text {
  match @standing {
    :exact => "true"
    :short => "{@pair.count - @found} short"
    :over => "{@found - @pair.count} over"
  }
}

// What the next pair would do: how it would stand itself, and which claims it would change.
pub data Effect { added: Claim, ruined: List<Claim>, fulfilled: List<Claim> }

pub fn effect_of(game: Duel, pair: Pair) -> Effect {
  before = claims_of(game)
  after = game.line().followed_by(pair)
  turn = game.turns.size
  Effect {
    added: claim_on(after, turn, game.seat_at(turn), pair),
    ruined: before.filter(it => it.standing is :exact and not after.is_true(it.pair)),
    fulfilled: before.filter(it => it.standing is not :exact and after.is_true(it.pair)),
  }
}

pub fn written(pair: Pair) -> Text { "{pair.count} {pair.digit}" }

// Reads a pair aloud, as in "three twos".
pub fn spoken(pair: Pair) -> Text {
  count = if pair.count == 0 { "no" } else { word(pair.count) }
  ending = if pair.count == 1 { "" } else if pair.digit == 6 { "es" } else { "s" }
  "{count} {word(pair.digit)}{ending}"
}

fn word(digit: Digit) -> Str {
  ["zero", "one", "two", "three", "four", "five", "six", "seven", "eight", "nine"][digit]
}

expect spoken(Pair { count: 3, digit: 6 }) == "three sixes"
expect spoken(Pair { count: 1, digit: 6 }) == "one six"
expect spoken(Pair { count: 0, digit: 0 }) == "no zeros"
