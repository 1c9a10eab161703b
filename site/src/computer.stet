// The opponent in a practice game.
import ../../share/duel { Duel }
import ../../share/line { Pair }
import ./claims

pub table Level | label: Str {
  gentle        | "Gentle"
  sharp         | "Sharp"
}

// The pairs that the computer likes best, any of which it may write.
pub fn best_pairs(duel: Duel, level: Level) -> List<Pair> {
  free = List
    .filled_by(100, n => Pair { count: n / 10, digit: n % 10 })
    .filter(pair => not duel.has_pair(pair))
  best = free.map(pair => worth(duel, level, pair)).max()
  free.filter(pair => worth(duel, level, pair) == best)
}

// A gentle opponent only wants its new claim to be true. A sharp one counts what else changes.
fn worth(duel: Duel, level: Level, pair: Pair) -> Int {
  effect = claims.effect_of(duel, pair)
  own_point = if effect.added.standing is :exact { 1 } else { 0 }
  if level is :gentle { return own_point }

  seat = effect.added.seat
  own_point + lead(effect.fulfilled, seat) - lead(effect.ruined, seat)
}

// How many more of these claims are this player's than their rival's.
fn lead(changed: [claims.Claim], seat: Int) -> Int {
  changed.sum(it => if it.seat == seat { 1 } else { -1 })
}
