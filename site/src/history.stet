// What each turn did, newest first, with the points that each round gave.
import ../../share/duel { Duel }
import ../../share/scoring
import ../../share/series { Series }
import ./claims
import ./seating { Seating }

pub view History(series: Series, seats: Seating) {
  duel = series.duel

  <section class="card history" aria-label="Moves" tabindex="0">
    <h2>"Moves"</h2>
    <p class="muted note">
      if duel.turns.is_empty() {
        "Nothing has been written yet."
      } else {
        "Each as it stood when it was written"
      }
    </p>
    <ol reversed>
      for turn in reverse 0..duel.turns.size {
        if (turn + 1) % duel.seats == 0 {
          <li class="round">{round_summary(duel, seats, turn / duel.seats)}</li>
        }
        <li class="turn"><TurnReport duel={duel} seats={seats} turn={turn}/></li>
      }
      if series.earlier.last() is some(finished) {
        <li class="game-before">{game_summary(finished, seats, series.earlier.size)}</li>
      }
    </ol>
  </section>
}

view TurnReport(duel: Duel, seats: Seating, turn: Size) {
  live who = seats.who(duel.seat_at(turn))

  match duel.turns[turn] {
    :wrote(pair) => {
      effect = claims.effect_of(as_it_was(duel, turn), pair)
      <p>
        "{@who} wrote "
        <b>{claims.written(pair)}</b>
        " "
        <span class="badge tone-{effect.added.standing.name}">{effect.added.verdict()}</span>
      </p>
      <small class="muted">{seats.consequences(effect)}</small>
    }
    :skipped => <p class="muted">"{@who} ran out of time"</p>
    :sat_out => <p class="muted">"{@who} sat out"</p>
  }
}

fn round_summary(duel: Duel, seats: Seating, round: Size) -> Text {
  var gains = List<Text>()
  for seat in 0..duel.seats {
    points = scoring.round_points(duel, seat, round)
    if points > 0 { gains.push("{seats.who(seat)} +{points}") }
  }

  "Round {round + 1}: {if gains.is_empty() { "no points" } else { gains.join(", ") }}"
}

// A match's line is cleared as soon as a game ends, so this is where its last pair is seen.
fn game_summary(finished: Duel, seats: Seating, number: Size) -> Text {
  ending: Text = match claims.claims_of(finished).last() {
    some(last) => "ended with {seats.name_claim(last)}"
    none => "had no pair"
  }

  points =
    List.filled_by(finished.seats, seat => "{seats.who(seat)} {scoring.score(finished, seat)}")
  "Game {number} {ending}. Points: {points.join(", ")}."
}

// The game after this many turns. It isn't known just when a player resigned, so unless they were
// `already_out` as it began, that shows from the first turn that they sat out, or else at the end.
pub fn as_it_was(duel: Duel, turn_count: Size, already_out: [Int] = []) -> Duel {
  claim if turn_count >= duel.turns.size { result == duel }
  claim if turn_count < duel.turns.size {
    result.turns == duel.turns[..turn_count]
      and (result.opening, result.seats, result.rounds) == (duel.opening, duel.seats, duel.rounds)
      and result.digits_after(turn_count) == duel.digits_after(turn_count)
  }

  // A replay doesn't give away the end, or name a winner, before its last turn.
  claim if turn_count < duel.turns.size <= duel.seats * duel.rounds { not result.is_over() }

  if turn_count >= duel.turns.size { return duel }

  // A resignation that leaves one player is the end of the game, so no step before that shows it.
  in_play = duel.resigned[..min(duel.resigned.size, duel.seats - 2)]
  resigned = in_play.filter(seat => already_out.has(seat) or has_sat_out(duel, seat, turn_count))
  Duel { ..duel, turns: duel.turns[..turn_count], resigned }
}

fn has_sat_out(duel: Duel, seat: Int, turn_count: Size) -> Bool {
  require turn_count <= duel.turns.size

  for turn in 0..turn_count {
    if duel.turns[turn] is :sat_out and duel.seat_at(turn) == seat { return true }
  }

  false
}

// A match as it stood after this many turns of the game that has `index` others before it.
pub fn series_as_it_was(series: Series, index: Size, turn_count: Size?) -> Series {
  require index <= series.earlier.size
  claim result.format == series.format and result.earlier == series.earlier[..index]
  spec whole = series.duels()[index]
  claim result.duel == as_it_was(whole, turn_count else whole.turns.size, out_before(series, index))

  // Before the end, those who are out are those who'd left an earlier game, or have sat out a turn.
  claim if turn_count is some(count) and count < whole.turns.size {
    every seat: Int {
      result.duel.resigned.has(seat)
        == (resigned_in_play(whole, seat)
          and ((index > 0 and series.earlier[index - 1].resigned.has(seat))
            or any turn in 0..count {
              whole.turns[turn] is :sat_out and whole.seat_at(turn) == seat
            }))
    }
  }

  duel = series.duel_at(index)
  Series {
    ..series,
    earlier: series.earlier[..index],
    duel: as_it_was(duel, turn_count else duel.turns.size, out_before(series, index)),
  }
}

fn out_before(series: Series, index: Size) -> List<Int> {
  require index <= series.earlier.size

  series.earlier[..index].last()?.resigned else []
}

// Whether this player resigned and left two or more to play on. If not, that was the game's end.
spec fn resigned_in_play(duel: Duel, seat: Int) -> Bool {
  any i, it in duel.resigned { it == seat and duel.seats - (i + 1) >= 2 }
}
