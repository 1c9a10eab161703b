// What a game's players are called, wherever someone else is shown them.
import unicode
import ../share/direction
import ../share/numbered_name
import ./account
import ./game { Game }
import ./state { State }

// In the order of their seats.
pub fn in_game(db: State, game: Game) -> List<Text> {
  told_apart(game.players.map(player => direction.contained(account.name_of(db, player))))
}

// A name that could be mistaken gets its seat's number, as in Sam (2). The page cuts long names
// short, so it's enough that two begin alike.
fn told_apart(names: [Text]) -> List<Text> {
  readings = names.map(name => reading_of(name))
  beginnings = readings.map(reading => first_four(reading.letters))
  List.filled_by(names.size, seat => {
    is_shared = beginnings.count(it => it == beginnings[seat]) > 1
    is_numbered = is_shared or readings[seat].is_misleading()
    if is_numbered { names[seat] + numbered_name.ending(seat + 1) } else { names[seat] }
  })
}

// What a reader makes of a name. `letters` has its letters and digits, in plain capitals.
data Reading { letters: Text, seems_numbered: Bool }

// Any other character might be drawn as a blank, and so are the few letters that Unicode calls
// ignorable.
fn reading_of(name: Str) -> Reading {
  visible = only(name, it => not unicode.is_default_ignorable(it))
  capitals = unicode.upper(unicode.name_key(unicode.nfkc(visible)))
  Reading {
    letters: only(capitals, it => is_read(it)),
    seems_numbered: numbered_name.ends_in_number(
      only(capitals, it => is_read(it) or numbered_name.is_bracket(it))
    ),
  }
}

fn is_read(character: Char) -> Bool { unicode.is_letter(character) or unicode.is_digit(character) }

// The page calls its own user You, and a name mustn't pass for nothing or for a numbered one.
fn Reading.is_misleading(self) -> Bool { @letters is "YOU" | "" or @seems_numbered }

// This is all of them if there are fewer.
fn first_four(letters: Str) -> Text {
  var found = ""
  for character in letters.chars {
    if found.char_count() == 4 { break }
    found.push_char(character)
  }

  found
}

fn only(text: Str, is_kept: fn(Char) -> Bool) -> Text {
  var kept = ""
  for character in text.chars {
    if is_kept(character) { kept.push_char(character) }
  }

  kept
}
