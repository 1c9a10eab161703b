// Seating a guest, and unseating one who leaves or is removed.
part of lobby

const host_cannot_leave = "The host can't leave, but can call the game off."

// `found` is the game that this user's code led to, once its settings have been checked.
pub fn seat(edit db: State, user_id: Str, id: Str, found: Game) {
  proved require identical(db.game(id), some(found))
  proved require found.players.has(user_id)
    or (found.play is none and not found.removed.has(user_id))
  spec before = old db
  claim if succeeds {
    db.games.differs_only_at(before.games, id)
      and identical(db.names, before.names)
      and db.game(id) is some(now)
      and if found.players.has(user_id) {
        identical(now, found)
      } else {
        identical(now, Game { ..found, players: found.players + [Text(user_id)] })
      }
  }

  if found.players.has(user_id) { return }
  if found.players.size >= max_seats { fail calls.invalid("All {max_seats} seats are taken.") }
  db.save_game(id, Game { ..found, players: found.players + [Text(user_id)] })
}

export mutation leave(user: User, edit db: State, id: Text) {
  claim succeeds
    == (waiting(old db, id) is some(was) and was.players.has(user.id) and was.players[0] != user.id)
  claim if succeeds { unseats(old db, db, id, user.id, []) }

  game = access.waiting_game(db, user.id, id)
  if game.is_hosted_by(user.id) { fail calls.invalid(host_cannot_leave) }
  db.save_game(id, Game { ..game, players: game.players.filter(player => player != user.id) })
}

export mutation remove_player(user: User, edit db: State, id: Text, player_id: Text) {
  claim succeeds
    == (waiting(old db, id) is some(was)
      and was.players[0] == user.id
      and player_id != user.id
      and was.players.has(player_id))
  claim if succeeds { unseats(old db, db, id, player_id, [player_id]) }

  game = access.waiting_game_as_host(db, user.id, id)
  if game.is_hosted_by(player_id) { fail calls.invalid(host_cannot_leave) }
  if not game.players.has(player_id) { fail calls.invalid("They've already left.") }
  players = game.players.filter(player => player != player_id)
  db.save_game(id, Game { ..game, players, removed: game.removed + [player_id] })
}

// Whether nothing has changed, except that this player has lost their seat and these are removed.
spec fn unseats(before: State, after: State, id: Str, player_id: Str, removed: [Text]) -> Bool {
  identical(after.names, before.names)
    and after.games.differs_only_at(before.games, id)
    and before.game(id) is some(was)
    and after.game(id) is some(now)
    and identical(now, Game { ..was, players: now.players, removed: now.removed })
    and now.players == was.players.filter(it => it != player_id)
    and now.removed == was.removed + removed
}
