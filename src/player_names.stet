// What a game's players are called, wherever someone else is shown them.
import unicode
import ../share/direction
import ../share/duel { max_seats }
import ./account
import ./game { Game }
import ./state { State }

// In the order of their seats.
pub fn in_game(db: State, game: Game) -> List<Text> {
  told_apart(game.players.map(player => direction.contained(account.name_of(db, player))))
}

// A name that could be mistaken gets its seat's number, as in Sam (2). The page cuts long names
// short, so it's enough that two begin alike.
fn told_apart(names: [Text]) -> List<Text> {
  looks = names.map(name => look_of(name))
  beginnings = looks.map(look => first_four(look))
  List.filled_by(names.size, seat => {
    is_shared = beginnings.count(it => it == beginnings[seat]) > 1
    if is_shared or is_misleading(looks[seat]) { "{names[seat]} ({seat + 1})" } else { names[seat] }
  })
}

// A name's letters and digits in plain capitals, and any brackets, which may be around a number.
// Anything else might be drawn as a blank, and so are the few letters that Unicode calls ignorable.
fn look_of(name: Str) -> Text {
  visible = only(name, it => not unicode.is_default_ignorable(it))
  capitals = unicode.upper(unicode.name_key(unicode.nfkc(visible)))
  only(capitals, it => unicode.is_letter(it) or unicode.is_digit(it) or is_bracket(it))
}

// This has all of a name's letters and digits if there are fewer.
fn first_four(look: Str) -> Text {
  var found = ""
  for character in look.chars {
    if not is_bracket(character) and found.char_count() < 4 { found.push_char(character) }
  }

  found
}

// The page calls its own user You, and a name mustn't pass for one that has been numbered.
fn is_misleading(look: Str) -> Bool {
  for number in 1..=max_seats {
    if look.ends_with("({number})") { return true }
  }

  first_four(look) is "YOU" | ""
}

fn is_bracket(character: Char) -> Bool { character is '(' | ')' }

fn only(text: Str, is_kept: fn(Char) -> Bool) -> Text {
  var kept = ""
  for character in text.chars {
    if is_kept(character) { kept.push_char(character) }
  }

  kept
}
