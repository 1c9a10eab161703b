// Sentences put names beside digits, and 3 2 is another claim if it's drawn from right to left.

const left_to_right_mark = '\u{200e}'

// Returns what someone typed, in a form that can't change the direction of the text after it.
pub fn contained(typed: Str) -> Text {
  var kept = "", has_turned = false
  for character in typed.chars {
    if is_control(character) { continue }
    kept.push_char(character)
    if is_right_to_left(character) { has_turned = true }
  }

  if has_turned { kept.push_char(left_to_right_mark) }
  kept
}

// Unicode's embeddings, overrides and isolates, which last to the end of the paragraph.
fn is_control(character: Char) -> Bool {
  character is '\u{202a}'..='\u{202e}' | '\u{2066}'..='\u{2069}'
}

// The blocks that Unicode keeps for Hebrew, Arabic and the like, and its right-to-left mark.
fn is_right_to_left(character: Char) -> Bool {
  match character {
    '\u{590}'..='\u{8ff}' | '\u{fb1d}'..='\u{fdff}' | '\u{fe70}'..='\u{fefc}' => true
    '\u{10800}'..='\u{10fff}' | '\u{1e800}'..='\u{1efff}' | '\u{200f}' => true
    else => false
  }
}
