// The code that invites someone to a game, such as K7QM-2X9D. It's short enough to read aloud.

// This leaves out the characters that are easily mistaken for each other.
const alphabet = "23456789ABCDEFGHJKMNPQRSTUVWXYZ"

pub fn random() -> Text {
  var code = ""
  for place in 0..8 {
    if place == 4 { code.add("-") }
    code.push(alphabet[Random.below(alphabet.size)])
  }

  code
}
