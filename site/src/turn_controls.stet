// The turn's clock, and the buttons for skipping a late player and for resigning.
import icons { Icon }
import widgets/dialog
import ../../share/series { Series }
import ../../src/moves
import ./seating { Seating }
import ./turn_clock { TurnClock }

pub view TurnControls(id: Str, title: Str, series: Series, seats: Seating, time_left: Duration) {
  live is_playing = not series.duel.resigned.has(seats.my_seat)

  fn resign() {
    detail: Text = if series.is_match() {
      "This resigns from the whole match. You'll sit out the rest of its games, and can't win it."
    } else {
      "You'll sit out the rest of the game, and can't win it."
    }

    is_sure = await dialog.confirm(
      "Resign from {title}?",
      detail: detail,
      accept: "Yes, resign",
      is_destructive: true,
    )

    if is_sure { await Server.moves.resign(id) }
  }

  <TurnClock time_left={time_left}/>
  if @is_playing {
    if time_left == 0s and series.duel.seat_to_move() is some(seat) and seat != seats.my_seat {
      <button
        class="skip"
        on.click={await Server.moves.skip(id, series.duel.turns.size, series.earlier.size)}
      >
        "Skip {seats.who(seat)}"
      </button>
    }
    <button class="ghost" on.click={await resign()}><Icon name={icons.flag}/>"Resign"</button>
  }
}
