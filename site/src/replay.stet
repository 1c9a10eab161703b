// Steps back through a finished game.
import icons { Icon }
import ../../share/duel { Duel }

pub fn can_replay(duel: Duel) -> Bool { duel.is_over() and not duel.turns.is_empty() }

// `shown` is how many turns are on the board, and is none at the end of the game.
pub view Replay(turn_count: Size, edit shown: Size?) {
  live position = @shown else turn_count

  fn go_to(turn: Int) {
    @shown = if turn < turn_count { Size(max(0, turn)) } else { none }
  }

  <section id="replay" class="card row replay" aria-label="Replay">
    <b>"Replay"</b>
    <button class="icon" aria-label="Previous turn" on.click={go_to(@position - 1)}>
      <Icon name={icons.chevron_left}/>
    </button>
    <input
      type="range"
      aria-label="Turns shown"
      min="0"
      max={turn_count}
      value={@position}
      on.input={go_to(value)}
    />
    <button class="icon" aria-label="Next turn" on.click={go_to(@position + 1)}>
      <Icon name={icons.chevron_right}/>
    </button>
    <span class="muted number">"Turn {@position} of {turn_count}"</span>
  </section>
}
