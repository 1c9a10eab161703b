// What a game's link or code shows, and taking a seat by it.
part of lobby

// `game_id` is only given to someone who already has a seat.
pub data Invitation { setup: Setup, names: List<Text>, game_id: Text? }

export query invitation(user: User, db: State, code: Text) -> Invitation {
  (id, game) = access.invited_game(db, user.id, code)
  Invitation {
    setup: game.setup,
    names: player_names.in_game(db, game),
    game_id: if game.players.has(user.id) { id } else { none },
  }
}

// Returns the game's id. `setup_seen` is what the invitation showed, which the host may have just
// corrected. A page from an earlier release doesn't send it.
export mutation take_seat(
  user: User,
  edit db: State,
  code: Text,
  setup_seen: Setup? = none,
) -> Text {
  // `State.rules` can't see what was typed, so it would let anyone sit down in any waiting game.
  claim if succeeds {
    db.games.differs_only_at((old db).games, result)
      and (old db).game(result) is some(was)
      and (was.players.has(user.id) or was.code == invite_code.normalized(code))
  }

  // Nobody sits down to other settings than they were shown.
  claim if succeeds and setup_seen is some(seen) {
    (old db).game(result)?.players.has(user.id) == true or db.game(result)?.setup == seen
  }

  (id, game) = access.invited_game(db, user.id, code)
  if setup_seen is some(seen) and seen != game.setup and not game.players.has(user.id) {
    fail calls.invalid("The host has just changed the settings. Look them over, and try again.")
  }

  seat(edit db, user.id, id, game)
  id
}
