// A game's claims as the page shows them, and the words for them.
import ../../share/duel { Duel }
import ../../share/line { Line, Pair, Standing }
import ../../share/setup { Digit }

// `found` is how many of its digit the line has.
pub data Claim { key turn: Int, seat: Int, pair: Pair, standing: Standing, found: Int }

// Every pair that has been written, in order, as it stands on the whole line.
pub fn claims_of(duel: Duel) -> List<Claim> {
  claim lists_pairs(result, duel, _ => true)

  line = duel.line()
  var claims = List<Claim>()
  for turn, taken in duel.turns {
    pair = taken.pair() else continue
    claims.push(claim_on(line, turn, duel.seat_at(turn), pair))
  }

  claims
}

fn claim_on(line: Line, turn: Int, seat: Int, pair: Pair) -> Claim {
  claim (result.turn, result.seat, result.pair) == (turn, seat, pair)
  claim result.is_judged_on(line.spelled_out())

  Claim { turn, seat, pair, standing: line.standing(pair), found: line.count_of(pair.digit) }
}

pub fn Claim.verdict(self) -> Text {
  match @standing {
    :exact => "true"
    :short => "{@pair.count - @found} short"
    :over => "{@found - @pair.count} over"
  }
}

// What the next pair would do: how it would stand itself, and which claims it would change.
pub data Effect { added: Claim, ruined: List<Claim>, fulfilled: List<Claim> }

pub fn effect_of(duel: Duel, pair: Pair) -> Effect {
  spec was = duel.digits_after(duel.turns.size)
  spec now = was + [pair.count, pair.digit]
  claim result.added.pair == pair and result.added.seat == duel.seat_at(duel.turns.size)
  claim result.added.is_judged_on(now)
  claim lists_pairs(result.ruined, duel, it => is_true_of(it, was) and not is_true_of(it, now))
  claim lists_pairs(result.fulfilled, duel, it => is_true_of(it, now) and not is_true_of(it, was))

  before = claims_of(duel)
  after = duel.line().followed_by(pair)
  turn = duel.turns.size
  Effect {
    added: claim_on(after, turn, duel.seat_at(turn), pair),
    ruined: before.filter(it => it.standing is :exact and not after.is_true(it.pair)),
    fulfilled: before.filter(it => it.standing is not :exact and after.is_true(it.pair)),
  }
}

// What the pair of this turn did to the line as it was then.
pub fn effect_when_written(duel: Duel, turn: Size, pair: Pair) -> Effect {
  require turn < duel.turns.size
  claim result.added.is_judged_on(duel.digits_after(turn) + [pair.count, pair.digit])

  effect_of(Duel { ..duel, turns: duel.turns[..turn] }, pair)
}

spec fn is_true_of(pair: Pair, digits: [Digit]) -> Bool {
  digits.count(it => it == pair.digit) == pair.count
}

spec fn Claim.is_judged_on(self, digits: [Digit]) -> Bool {
  @found == digits.count(it => it == @pair.digit) and match @standing {
    :exact => @found == @pair.count
    :short => @found < @pair.count
    :over => @found > @pair.count
  }
}

// Whether these are just the wanted pairs of the game, in order, each with its writer and its
// color.
spec fn lists_pairs(shown: [Claim], duel: Duel, is_wanted: fn(Pair) -> Bool) -> Bool {
  (every it in shown {
    0 <= it.turn < duel.turns.size
      and duel.turns[it.turn] == :wrote(it.pair)
      and is_wanted(it.pair)
      and it.seat == duel.seat_at(it.turn)
      and it.is_judged_on(duel.digits_after(duel.turns.size))
  })
    and (every turn, taken in duel.turns {
      if taken is :wrote(pair) and is_wanted(pair) {
        any it in shown { it.turn == turn }
      }
    })
    and every later in 0..shown.size {
      every earlier in 0..later { shown[earlier].turn < shown[later].turn }
    }
}

pub fn written(pair: Pair) -> Text { "{pair.count} {pair.digit}" }

// Reads a pair aloud, as in "three twos".
pub fn spoken(pair: Pair) -> Text {
  count = if pair.count == 0 { "no" } else { word(pair.count) }
  ending = if pair.count == 1 { "" } else if pair.digit == 6 { "es" } else { "s" }
  "{count} {word(pair.digit)}{ending}"
}

fn word(digit: Digit) -> Str {
  ["zero", "one", "two", "three", "four", "five", "six", "seven", "eight", "nine"][digit]
}

expect spoken(Pair { count: 3, digit: 6 }) == "three sixes"
expect spoken(Pair { count: 1, digit: 6 }) == "one six"
expect spoken(Pair { count: 0, digit: 0 }) == "no zeros"
