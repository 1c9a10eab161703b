// The form of a name that has its seat's number, as in Sam (2). The server writes it, and the page
// takes it apart, so that it can cut the name short and keep the number.
import ./duel { max_seats }

fn in_brackets(number: Int) -> Text { "({number})" }

const seat_numbers: List<Text> = List.filled_by(max_seats, seat => in_brackets(seat + 1))

pub fn is_bracket(character: Char) -> Bool { character is '(' | ')' }

// What follows the name. The first seat's number is 1.
pub fn ending(number: Int) -> Text { " {in_brackets(number)}" }

// Whether this ends in a seat's number, with or without the space before it.
pub fn ends_in_number(text: Str) -> Bool { seat_numbers.any(it => text.ends_with(it)) }

// The server numbers any name that already `ends_in_number`, so the last is always the seat's.
pub fn parts_of(shown: Str) -> (Text, Int?) {
  for number in 1..=max_seats {
    if shown.strip_suffix(ending(number)) is some(name) { return (name, number) }
  }

  (shown, none)
}

test "a numbered name comes apart as it was written, and can't be mistaken for a plain one" (
  name: Text,
) {
  number = each(1..=max_seats)
  shown = name + ending(number)
  expect parts_of(shown) == (name, some(number)) and ends_in_number(shown)
  if not ends_in_number(name) { expect parts_of(name) == (name, none) }
}
