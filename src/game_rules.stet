// How a saved game may change, whichever mutation changes it. Each rule is given the game as it
// `was` and as it is `now`, which is none before it's created and after it's deleted.
import ./game { Game }

pub fn seats_are_chosen(was: Game?, now: Game?, user_id: Str) -> Bool {
  after = now else return true
  before = was else return after.players == [user_id]
  times_seated = after.players.count(player => player == user_id)
  after.players.all(player => before.players.has(player) or player == user_id)
    and times_seated <= max(1, before.players.count(player => player == user_id))
}

// All that anyone else can do to a waiting game is come and go.
pub fn host_decides(was: Game?, now: Game?, user_id: Str) -> Bool {
  before = was else return now?.has_begun() != true
  if before.has_begun() or before.is_hosted_by(user_id) { return true }
  after = now else return false
  after == Game { ..before, players: after.players }
    and after.players[0] == before.players[0]
    and before.players.all(player => after.players.has(player) or player == user_id)
}
