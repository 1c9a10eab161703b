// Getting to the replay of a match's earlier game, and back.
import icons { Icon }
import ../../share/series { Series }
import ./replay
import ./seating { Seating }

// The value is how many games came before the one that's chosen.
pub view ReplayButtons(series: Series, on.choose: Size) {
  live finished = series.duels().count(duel => replay.can_replay(duel))

  if @finished > 0 {
    <div class="row" role="group" aria-label="Replays">
      for index in 0..@finished {
        <button class="small" on.click={on.choose(index)}>
          <Icon name={icons.history}/>
          "Replay game {index + 1}"
        </button>
      }
    </div>
  }
}

// The match goes on meanwhile, so this stays in view wherever the page is scrolled to.
pub view ReplayNotice(series: Series, seats: Seating, replayed: Size, on.back) {
  live is_my_turn = series.duel.seat_to_move() == seats.my_seat

  <div class="card row replay-notice" class.my-turn={@is_my_turn}>
    <p role="status">
      if @is_my_turn { <b>"It's your turn. "</b> }
      "Replaying game {replayed + 1}."
    </p>
    <button class.primary={@is_my_turn} on.click={on.back()}>
      "Back to game {series.earlier.size + 1}"
    </button>
  </div>
}
