import ./helpers { pair }

test "a claim counts the opening digits, and its own" {
  line = Line { opening: [2, 7, 2], pairs: [pair(32)] }
  expect line.count_of(2) == 3 and line.is_true(pair(32))
  expect Line { opening: [5], pairs: [pair(22)] }.is_true(pair(22))
  expect Line { opening: [5], pairs: [pair(11)] }.standing(pair(11)) is :over
}

test "a claim that there are none of a digit is never true, since it writes one" {
  none_of_it = pair(each(0..=9))
  expect Line { opening: [5], pairs: [none_of_it] }.standing(none_of_it) is :over
}

test "a new pair can ruin one claim and make another come true" {
  before = Line { opening: [2, 7, 2], pairs: [pair(32), pair(37)] }
  expect before.is_true(pair(32)) and before.standing(pair(37)) is :short
  after = before.followed_by(pair(27))
  expect after.standing(pair(32)) is :over and after.is_true(pair(37))
}

test "a digit that appears ten times or more matches no claim" {
  line = Line { opening: [1, 1, 1, 1, 1, 1], pairs: [11, 12, 13, 91].map(pair) }
  expect line.count_of(1) == 11
  expect line.standing(pair(each(11, 91))) is :over
}
