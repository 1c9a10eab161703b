// The code that invites someone to a game, such as K7QM-2X9D. It's short enough to read aloud.

// This leaves out the characters that are easily mistaken for each other.
const alphabet = "23456789ABCDEFGHJKMNPQRSTUVWXYZ"

pub fn random() -> Text {
  var code = ""
  for place in 0..8 {
    if place == 4 { code.add("-") }
    code.push(alphabet[Random.below(alphabet.size)])
  }

  code
}

// Turns what someone typed into a code, whatever its case, spaces and hyphens.
pub fn normalized(typed: Str) -> Text {
  bare = typed.upper_ascii().replace("-", "").replace(" ", "")
  first = bare.first_bytes(4)
  "{first}-{bare.strip_prefix(first) else panic("it begins with its own first part")}"
}

expect normalized(each("K7QM-2X9D", " k7qm 2x9d", "k7qm2x9d")) == "K7QM-2X9D"
expect normalized("ééé") == "éé-é"
