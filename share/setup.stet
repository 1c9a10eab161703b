// What the host chooses for a game. A form shows the message that follows each `where`.

pub type Title = Text
  where not it.is_blank() and it.char_count() <= 60, "Name the game, in up to 60 characters."

pub type Digit = Int where 0 <= it <= 9, "Choose a digit from 0 to 9."
pub type Opening = List<Digit> where 1 <= it.size <= 6, "Begin the line with 1 to 6 digits."
pub type Rounds = Int where 1 <= it <= 10, "Choose from 1 to 10 rounds."

// How long a player has for a turn before the others may skip them.
pub table Pace | limit: Duration | label: Str {
  brisk        | 2m              | "Two minutes"
  steady       | 1h              | "An hour"
  leisurely    | 24h             | "A day"
}

// A match has a game for each player, so that everyone has each place in the order once.
pub table Format | label: Str {
  one_game       | "One game"
  whole_match    | "A match"
}

pub data Setup {
  title: Title,
  opening: Opening,
  rounds: Rounds,
  pace: Pace,
  format: Format = :one_game,
}

// Reads digits as someone would type them, with or without spaces.
pub fn parse_opening(typed: Str) -> Opening? {
  var digits = List<Digit>()
  for character in typed.chars {
    if character.is_space() { continue }
    digits.push(try Digit.of(try character.to_digit(10)))
  }

  Opening.of(digits)
}

expect parse_opening(" 0 27") == some([0, 2, 7])
expect parse_opening(each("", " ", "1234567", "-1", "2a", "٣")) is none

pub fn spell(digits: [Digit]) -> Text { digits.map(digit => "{digit}").join("") }

pub fn random_opening() -> Opening { List.filled_by(4, _ => Digit(Random.below(9) + 1)) }
