// Digits, drawn as tiles.
import ../../share/setup { Digit }

pub view OpeningDigits(digits: [Digit]) {
  <div class="tile opening">
    <span class="digits">
      for i, digit in digits key i { <span class="digit">"{digit}"</span> }
    </span>
    <span class="caption">"Opening"</span>
  </div>
}
