// How long the player to move has left.
import icons { Icon }
import ../../src/games { GameView }

// This counts down from what the server last said, so a wrong clock on the device does no harm.
pub helper countdown(game_view: GameView) {
  pub var time_left: Duration = game_view.time_left

  task count_down {
    run while game_view.duel?.is_over() == false
    restart on game_view.time_left, game_view.earlier.size, game_view.duel?.turns.size

    due = Clock.now() + game_view.time_left
    loop {
      @time_left = max(0s, due - Clock.now())
      if @time_left == 0s { return }
      await sleep(1s)
    }
  }
}

pub view TurnClock(time_left: Duration) {
  <span class="badge clock" class.danger={time_left < 20s} role="timer">
    <Icon name={icons.timer}/>
    {describe(time_left)}
  </span>
}

fn describe(time_left: Duration) -> Text {
  seconds = time_left.ms().ceil_div(1_000)
  if seconds == 0 { return "Time's up" }
  if seconds < 3_600 { return "{seconds / 60}:{(seconds % 60).zero_pad(2)} left" }
  "{seconds / 3_600} h {seconds / 60 % 60} min left"
}

expect describe(200ms) == "0:01 left" and describe(65s) == "1:05 left"
expect describe(24h - 1s) == "23 h 59 min left"
