// The turn's clock, and the buttons for skipping a late player and for resigning.
import icons { Icon }
import widgets/dialog
import ../../share/duel { Duel }
import ../../src/games { GameView }
import ../../src/moves
import ./seating { Seating }

pub view TurnControls(game: GameView, current: Duel, seats: Seating) {
  live is_playing = not current.resigned.has(seats.my_seat)
  var time_left: Duration = game.time_left

  // This counts down from what the server last said, so a wrong clock on the device does no harm.
  task count_down {
    restart on game.time_left, current.turns.size

    due = Clock.now() + game.time_left
    loop {
      @time_left = max(0s, due - Clock.now())
      if @time_left == 0s { return }
      await sleep(1s)
    }
  }

  fn resign() {
    is_sure = await dialog.confirm(
      "Resign from {game.setup.title}?",
      detail: "You'll sit out the rest of the game, and can't win it.",
      accept: "Yes, resign",
      is_destructive: true,
    )

    if is_sure { await Server.moves.resign(game.id) }
  }

  <span class="badge clock" class.danger={@time_left < 20s} role="timer">
    <Icon name={icons.timer}/>
    {describe(@time_left)}
  </span>
  if @is_playing {
    if @time_left == 0s and current.seat_to_move() is some(seat) and seat != seats.my_seat {
      <button class="skip" on.click={await Server.moves.skip(game.id, current.turns.size)}>
        "Skip {seats.who(seat)}"
      </button>
    }
    <button class="ghost" on.click={await resign()}><Icon name={icons.flag}/>"Resign"</button>
  }
}

fn describe(time_left: Duration) -> Text {
  seconds = time_left.ms().ceil_div(1_000)
  if seconds == 0 { return "Time's up" }
  if seconds < 3_600 { return "{seconds / 60}:{(seconds % 60).zero_pad(2)} left" }
  "{seconds / 3_600} h {seconds / 60 % 60} min left"
}

expect describe(200ms) == "0:01 left" and describe(65s) == "1:05 left"
expect describe(24h - 1s) == "23 h 59 min left"
