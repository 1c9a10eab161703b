// The code that invites someone to a game, such as K7QM-2X9D. It's short enough to read aloud.

// This leaves out the characters that are easily mistaken for each other.
const alphabet = "23456789ABCDEFGHJKMNPQRSTUVWXYZ"

pub fn random() -> Text {
  var code = ""
  for place in 0..8 {
    if place == 4 { code.add("-") }
    code.push(alphabet[Random.below(alphabet.size)])
  }

  code
}

// Turns what someone typed into a code, whatever its case, spaces and punctuation. That has only
// letters, digits and one hyphen, so it always fits in an address.
pub fn normalized(typed: Str) -> Text {
  var bare = ""
  for character in typed.upper_ascii().chars {
    if character is 'A'..='Z' | '0'..='9' { bare.push_char(character) }
  }

  first = bare.first_bytes(4)
  "{first}-{bare.strip_prefix(first) else panic("it begins with its own first part")}"
}

expect normalized(each("K7QM-2X9D", " k7qm 2x9d", "k7qm2x9d", "K7QM–2X9D.")) == "K7QM-2X9D"
expect normalized("ééé") == "-"
