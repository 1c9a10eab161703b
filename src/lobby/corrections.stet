// Correcting the settings of a game that's waiting.
part of lobby

// `setup_seen` is what the host's form began with, so that it can't undo a save from another tab.
export mutation change_settings(
  user: User,
  edit db: State,
  id: Text,
  setup_seen: Setup,
  chosen: Setup,
) {
  claim succeeds
    == (waiting(old db, id) is some(was)
      and was.players[0] == user.id
      and (chosen == was.setup or (was.players.size == 1 and setup_seen == was.setup)))
  claim if fails { identical(db, old db) }
  claim if succeeds {
    identical(db.names, (old db).names)
      and db.games.differs_only_at((old db).games, id)
      and (old db).game(id) is some(was)
      and db.game(id) == Game { ..was, setup: chosen }
  }

  game = access.waiting_game_as_host(db, user.id, id)
  if chosen == game.setup { return }
  if game.has_guests() {
    fail calls.invalid("Someone has sat down to these settings, so they can't be changed.")
  }

  if setup_seen != game.setup {
    fail calls.invalid("You've changed the settings since you opened this. Cancel, and look again.")
  }

  db.save_game(id, Game { ..game, setup: chosen })
}
