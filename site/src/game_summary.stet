// A game's settings, as the waiting room and the invitation show them.
import ../../share/setup { Setup }
import ./digits { OpeningDigits }

pub view GameSummary(chosen: Setup) {
  <hgroup>
    <h1>{chosen.title}</h1>
    <p>"{chosen.rounds.with_noun("round", "rounds")} · {chosen.pace.label} for a turn"</p>
  </hgroup>
  <p class="format">
    <span class="badge primary">{chosen.format.label}</span>
    if chosen.format is :whole_match {
      <span class="muted">" Everyone leads one game, and the highest total wins."</span>
    }
  </p>
  <OpeningDigits digits={chosen.opening}/>
}
