// The avatar of one of a game's players.
import avatar { Avatar }
import ../../share/duel { max_seats }

pub view PlayerAvatar(name: Str) { <Avatar name={with_bare_number(name)}/> }

// An avatar shows how the first and last words begin, which for Sam (2) would be "S(".
fn with_bare_number(name: Str) -> Text {
  for number in 1..=max_seats {
    if name.strip_suffix(" ({number})") is some(plain) { return "{plain} {number}" }
  }

  name
}
