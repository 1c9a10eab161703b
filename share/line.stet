// The line of digits, and what makes a claim about it true.
import ./setup { Digit, Opening }

// The claim that the whole line contains exactly `count` of `digit`.
pub data Pair { count: Digit, digit: Digit }

pub data Line { opening: Opening, pairs: List<Pair> = [] }

// A claim is `short` while the line has too few of its digit, and `over` once it has too many.
pub type Standing = exact | short | over

// Every digit of the line, from left to right, as a player would read them off.
pub spec fn Line.spelled_out(self) -> [Digit] {
  @opening + @pairs.flat_map(pair => [pair.count, pair.digit])
}

pub fn Line.count_of(self, digit: Digit) -> Int {
  claim result == @spelled_out().count(it => it == digit)

  var found = @opening.count(it => it == digit)
  for pair in @pairs {
    if pair.count == digit { found += 1 }
    if pair.digit == digit { found += 1 }
  }

  found
}

// How a claim that's already on this line stands.
pub fn Line.standing(self, pair: Pair) -> Standing {
  spec occurrences = @spelled_out().count(it => it == pair.digit)
  claim (result is :exact) == (occurrences == pair.count)
  claim (result is :over) == (occurrences > pair.count)

  found = @count_of(pair.digit)
  if found == pair.count { :exact } else if found < pair.count { :short } else { :over }
}

pub fn Line.is_true(self, pair: Pair) -> Bool { @standing(pair) is :exact }

pub fn Line.followed_by(self, pair: Pair) -> Line {
  claim result.spelled_out() == @spelled_out() + [pair.count, pair.digit]

  Line { opening: @opening, pairs: @pairs + [pair] }
}

// The page tells players that a claim which is over can never come true again.
pub proof fn over_is_for_good(line: Line, earlier: Pair, added: Pair) {
  claim if line.standing(earlier) is :over { line.followed_by(added).standing(earlier) is :over }
}
