// Draws a player's name where there's little room, and never loses their seat's number.
import avatar { Avatar }
import ../../share/duel { max_seats }

// A long name is cut short to fit on one line.
pub view PlayerName(name: Str) {
  (plain, number) = parts_of(name)

  <span class="player-name">
    <bdi>{plain}</bdi>
    if number is some(it) { <span>" ({it})"</span> }
  </span>
}

// An avatar shows how the first and last words begin, which for Sam (2) would be "S(".
pub view PlayerAvatar(name: Str) {
  (plain, number) = parts_of(name)

  <Avatar name={if number is some(it) { "{plain} {it}" } else { plain }}/>
}

// The server numbers any name that already ends like this, so the last number is always the seat's.
fn parts_of(name: Str) -> (Text, Int?) {
  for number in 1..=max_seats {
    if name.strip_suffix(" ({number})") is some(plain) { return (plain, number) }
  }

  (name, none)
}
