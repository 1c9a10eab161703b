// What a game's players are called, wherever someone else is shown them.
import unicode
import ../share/direction
import ../share/duel { max_seats }
import ./account
import ./game { Game }
import ./state { State }

// In the order of their seats.
pub fn in_game(db: State, game: Game) -> List<Text> {
  told_apart(game.players.map(player => direction.contained(account.name_of(db, player))))
}

// A name that could be mistaken gets its seat's number, as in Sam (2).
fn told_apart(names: [Text]) -> List<Text> {
  looks = names.map(name => look_of(name))
  List.filled_by(names.size, seat => {
    is_shared = looks.count(look => look == looks[seat]) > 1
    if is_shared or is_misleading(looks[seat]) { "{names[seat]} ({seat + 1})" } else { names[seat] }
  })
}

// Names have the same look if they differ only in case, spacing, or characters that don't show.
fn look_of(name: Str) -> Text {
  var visible = ""
  for character in name.chars {
    if not unicode.is_default_ignorable(character) { visible.push_char(character) }
  }

  unicode.words(unicode.name_key(unicode.nfkc(visible))).join(" ")
}

// The page calls its own user You, and a name mustn't pass for one that has been numbered.
fn is_misleading(look: Str) -> Bool {
  for number in 1..=max_seats {
    if look.ends_with("({number})") { return true }
  }

  look == "you" or look.is_empty()
}
