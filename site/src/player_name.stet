// Draws a player's name where there's little room, and never loses their seat's number.
import avatar { Avatar }
import ../../share/numbered_name

// A long name is cut short to fit on one line.
pub view PlayerName(name: Str) {
  (plain, number) = numbered_name.parts_of(name)

  <span class="player-name">
    <bdi>{plain}</bdi>
    if number is some(it) { <span>{numbered_name.ending(it)}</span> }
  </span>
}

// An avatar shows how the first and last words begin, which for Sam (2) would be "S(".
pub view PlayerAvatar(name: Str) {
  (plain, number) = numbered_name.parts_of(name)

  <Avatar name={if number is some(it) { "{plain} {it}" } else { plain }}/>
}
