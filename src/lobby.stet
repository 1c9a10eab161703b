// A game before it begins. Its calls are in parts of this one module, so that each keeps the
// address under /_calls/lobby/ that an open page sends it to.
import calls
import server/backend { After, Tx, User }
import ../share/duel { max_seats }
import ../share/invite_code
import ../share/setup { Setup }
import ./access
import ./game { Game }
import ./player_names
import ./state { State }

part lobby/hosting, lobby/corrections, lobby/invitations, lobby/seats

// The saved game, if it hasn't begun.
spec fn waiting(db: State, id: Str) -> Game? {
  saved = try db.game(id)
  if saved.play is none { saved } else { none }
}
