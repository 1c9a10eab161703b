// Digits, drawn as tiles. Each view lights up its digits that equal `lit`.
import icons { Icon }
import ../../share/setup { Digit }
import ./claims { Claim }
import ./player_name { PlayerName }

pub view OpeningDigits(digits: [Digit], lit: Digit? = none) {
  <div class="tile opening">
    <Digits digits={digits} lit={lit}/>
    <span class="caption">"Opening"</span>
  </div>
}

// The verdict is in words and an icon too, so that nobody has to tell the colors apart.
pub view ClaimTile(shown: Claim, writer: Str, lit: Digit? = none, ...button) {
  <button
    type="button"
    class="plain tile claim {shown.standing.name}"
    aria-label="{claims.written(shown.pair)} by {writer}: {shown.verdict()}"
    ...
  >
    <Digits digits={[shown.pair.count, shown.pair.digit]} lit={lit}/>
    <span class="verdict">
      match shown.standing {
        :exact => <Icon name={icons.check}/>
        :short => <Icon name={icons.hourglass}/>
        :over => <Icon name={icons.x}/>
      }
      {shown.verdict()}
    </span>
    <span class="caption"><PlayerName name={writer}/></span>
  </button>
}

// A place on the line for a turn that's still to come in this round.
pub view EmptyTile(writer: Str, is_next: Bool, count: Digit? = none, digit: Digit? = none) {
  <div class="tile slot" class.next={is_next}>
    <span class="digits">
      for i, chosen in [count, digit] key i {
        <span class="digit">
          if chosen is some(it) { "{it}" } else { "·" }
        </span>
      }
    </span>
    <span class="verdict">
      if is_next { "now" } else { "then" }
    </span>
    <span class="caption"><PlayerName name={writer}/></span>
  </div>
}

view Digits(digits: [Digit], lit: Digit?) {
  <span class="digits">
    for i, digit in digits key i {
      <span class="digit" class.lit={lit == digit}>"{digit}"</span>
    }
  </span>
}
