// The line, with each claim colored as it stands, and a tally of its digits.
import ../../share/duel { Duel }
import ../../share/setup { Digit }
import ./claims
import ./composer { Choice }
import ./digits { ClaimTile, EmptyTile, OpeningDigits }
import ./seating { Seating }

// `places` are the turns that it has an empty tile for.
pub view LineBoard(duel: Duel, places: [Int], seats: Seating, choice: Choice = Choice {}) {
  live line = duel.line()
  var lit: Digit? = none

  fn toggle(digit: Digit) {
    @lit = if @lit == digit { none } else { digit }
  }

  <section id="line" class="card stack board" aria-label="The line">
    <div class="line" class.long={duel.turns.size > 20}>
      <OpeningDigits digits={duel.opening} lit={@lit}/>
      for shown in claims.claims_of(duel) {
        <ClaimTile
          shown={shown}
          writer={seats.who(shown.seat)}
          class.mine={shown.seat == seats.my_seat}
          lit={@lit}
          on.click={toggle(shown.pair.digit)}
        />
      }
      for place, turn in places key turn {
        seat = duel.seat_at(turn)
        <EmptyTile
          writer={seats.who(seat)}
          is_next={place == 0}
          count={if seat == seats.my_seat { choice.count } else { none }}
          digit={if seat == seats.my_seat { choice.digit } else { none }}
        />
      }
    </div>
    <div class="tally" role="group" aria-label="How many of each digit">
      for digit in 0..=9 {
        count = @line.count_of(digit)
        <button
          class="plain"
          class.absent={count == 0}
          aria-label="The digit {digit} appears {count.with_noun("time", "times")}"
          aria-pressed={@lit == digit}
          on.click={toggle(digit)}
        >
          <b>"{digit}"</b>
          <span>"×{count}"</span>
        </button>
      }
    </div>
    <p class="muted hint">"Press a claim or a digit to see what's being counted."</p>
  </section>
}
