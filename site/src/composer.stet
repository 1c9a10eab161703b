// Where a player chooses a pair, and sees what it would do before they write it.
import ../../share/duel { Duel }
import ../../share/line { Pair }
import ../../share/setup { Digit }
import ./claims
import ./scrolling
import ./seating { Seating }
import ./turn_clock { TurnClock }

// A pair that's being chosen.
pub data Choice { count: Digit? = none, digit: Digit? = none }

pub fn Choice.pair(self) -> Pair? { Pair { count: try @count, digit: try @digit } }

// Typing fills the pair from the left, and starts over once it's full.
pub fn Choice.type_digit(edit self, typed: Digit) {
  if @count is not none and @digit is none {
    @digit = typed
  } else {
    self = Choice { count: typed }
  }
}

// A player can try out pairs while they wait, but can only write on their turn.
pub view Composer(
  duel: Duel,
  seats: Seating,
  time_left: Duration?,
  edit choice: Choice,
  on.write: Pair,
) {
  live is_my_turn = duel.seat_to_move() == seats.my_seat
  live chosen = @choice.pair()
  live is_ready = @is_my_turn and @chosen is some(pair) and not duel.has_pair(pair)

  fn write() {
    if not @is_ready { return }
    pair = @chosen else return
    await on.write(pair)
    @choice = Choice {}
  }

  // This waits for both keys, so that the second doesn't move from under the finger.
  fn show_preview() {
    if @choice.pair() is not none { scrolling.to_composer() }
  }

  // A rival's pair can push this down, or lengthen its preview.
  task stay_in_view {
    restart on duel

    if @chosen is not none { scrolling.keep_composer_in_view() }
  }

  <form id="composer" class="card composer" class.my-turn={@is_my_turn} on.submit={await write()}>
    <DigitKeys
      label="How many"
      name="Count"
      chosen={edit @choice.count}
      on.choose={show_preview()}
    />
    <DigitKeys
      label="Of which digit"
      name="Digit"
      chosen={edit @choice.digit}
      on.choose={show_preview()}
    />
    <div class="outcome">
      <div class="preview" role="status">
        if @chosen is some(pair) {
          <Preview duel={duel} seats={seats} pair={pair}/>
        } else {
          <p>
            <b>
              if @is_my_turn { "Make a claim" } else { "Plan your next claim" }
            </b>
          </p>
          <p class="muted">"Pick a count and a digit, or type them, to see what they'd do."</p>
        }
      </div>
      <div class="send">
        // A button that's `disabled` couldn't hold the focus until the player's turn comes.
        <button id="write" class="primary" aria-disabled={not @is_ready}>"Write it"</button>
        // The clock by the headline may be out of sight from here.
        if time_left is some(left) {
          <TurnClock time_left={left}/>
        }
      </div>
    </div>
  </form>
}

view DigitKeys(label: Str, name: Str, edit chosen: Digit?, on.choose) {
  <div class="keys" role="group" aria-label={label}>
    <span class="muted">{label}</span>
    for digit in 0..=9 {
      <button
        type="button"
        aria-label="{name} {digit}"
        aria-pressed={@chosen == digit}
        on.click={
          @chosen = digit
          on.choose()
        }
      >
        "{digit}"
      </button>
    }
  </div>
}

view Preview(duel: Duel, seats: Seating, pair: Pair) {
  if duel.has_pair(pair) {
    <p><b>"{claims.written(pair)} is already on the line."</b></p>
    <p class="muted">"Nobody may repeat a pair."</p>
  } else {
    effect = claims.effect_of(duel, pair)
    <p>
      <b>"“The line has exactly {claims.spoken(pair)}.” "</b>
      <span class="badge tone-{effect.added.standing.name}">{effect.added.verdict()}</span>
    </p>
    <p class="muted">
      "With this pair it would have {effect.added.found}. "
      {seats.consequences(effect)}
    </p>
  }
}
