// The controls of a replay. replay.stet works out what each of its steps shows.
import icons { Icon }
import ../../share/series { Series }
import ./replay { Position }
import ./seating { Seating }

// Steps through the game that `position` is in, once that's over.
pub view ReplaySlider(series: Series, edit position: Position) {
  live whole = @position.duel_in(series)
  live last_turn = @whole.turns.size
  live turn = @position.turn_count else @last_turn

  fn go_to(wanted: Int) {
    @position.turn_count = if wanted < @last_turn { Size(max(0, wanted)) } else { none }
  }

  if replay.can_replay(@whole) {
    <section id="replay" class="card row replay" aria-label="Replay">
      <b>"Replay"</b>
      <button class="icon" aria-label="Previous turn" on.click={go_to(@turn - 1)}>
        <Icon name={icons.chevron_left}/>
      </button>
      <input
        type="range"
        aria-label="Turns shown"
        min="0"
        max={@last_turn}
        value={@turn}
        on.input={go_to(value)}
      />
      <button class="icon" aria-label="Next turn" on.click={go_to(@turn + 1)}>
        <Icon name={icons.chevron_right}/>
      </button>
      <span class="muted number">"Turn {@turn} of {@last_turn}"</span>
    </section>
  }
}

// The value is how many games came before the one that's chosen.
pub view ReplayButtons(series: Series, on.choose: Size) {
  live finished = series.duels().count(duel => replay.can_replay(duel))

  if @finished > 0 {
    <div class="row" role="group" aria-label="Replays">
      for index in 0..@finished {
        <button class="small" on.click={on.choose(index)}>
          <Icon name={icons.history}/>
          "Replay game {index + 1}"
        </button>
      }
    </div>
  }
}

// The match goes on meanwhile, so this stays in view wherever the page is scrolled to.
pub view ReplayNotice(series: Series, seats: Seating, replayed: Size, on.back) {
  live is_my_turn = series.duel.seat_to_move() == seats.my_seat

  <div class="card row replay-notice" class.my-turn={@is_my_turn}>
    <p role="status">
      if @is_my_turn { <b>"It's your turn. "</b> }
      "Replaying game {replayed + 1}."
    </p>
    <button class.primary={@is_my_turn} on.click={on.back()}>
      "Back to game {series.earlier.size + 1}"
    </button>
  </div>
}
