// What each turn did, newest first, with the points that each round gave.
import ../../share/duel { Duel }
import ../../share/scoring
import ../../share/series { Series }
import ./claims
import ./seating { Seating }

pub view History(series: Series, seats: Seating) {
  duel = series.duel

  <section class="card history" aria-label="Moves" tabindex="0">
    <h2>"Moves"</h2>
    <p class="muted note">
      if duel.turns.is_empty() {
        "Nothing has been written yet."
      } else {
        "Each as it stood when it was written"
      }
    </p>
    <ol reversed>
      for turn in reverse 0..duel.turns.size {
        if (turn + 1) % duel.seats == 0 {
          <li class="round">{round_summary(duel, seats, turn / duel.seats)}</li>
        }
        <li class="turn"><TurnReport duel={duel} seats={seats} turn={turn}/></li>
      }
      if series.earlier.last() is some(finished) {
        <li class="game-before">{game_summary(finished, seats, series.earlier.size)}</li>
      }
    </ol>
  </section>
}

view TurnReport(duel: Duel, seats: Seating, turn: Size) {
  live who = seats.who(duel.seat_at(turn))

  match duel.turns[turn] {
    :wrote(pair) => {
      effect = claims.effect_when_written(duel, turn, pair)
      <p>
        "{@who} wrote "
        <b>{claims.written(pair)}</b>
        " "
        <span class="badge tone-{effect.added.standing.name}">{effect.added.verdict()}</span>
      </p>
      <small class="muted">{seats.consequences(effect)}</small>
    }
    :skipped => <p class="muted">"{@who} ran out of time"</p>
    :sat_out => <p class="muted">"{@who} sat out"</p>
  }
}

fn round_summary(duel: Duel, seats: Seating, round: Size) -> Text {
  var gains = List<Text>()
  for seat in 0..duel.seats {
    points = scoring.round_points(duel, seat, round)
    if points > 0 { gains.push("{seats.who(seat)} +{points}") }
  }

  "Round {round + 1}: {if gains.is_empty() { "no points" } else { gains.join(", ") }}"
}

// A match's line is cleared as soon as a game ends, so this is where its last pair is seen.
fn game_summary(finished: Duel, seats: Seating, number: Size) -> Text {
  ending: Text = match claims.claims_of(finished).last() {
    some(last) => "ended with {seats.name_claim(last)}"
    none => "had no pair"
  }

  points =
    List.filled_by(finished.seats, seat => "{seats.who(seat)} {scoring.score(finished, seat)}")
  "Game {number} {ending}. Points: {points.join(", ")}."
}
