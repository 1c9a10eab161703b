// Hosting a game, and gathering its players.
import calls
import server/backend { After, Tx, User }
import ../share/duel { max_seats }
import ../share/invite_code
import ../share/setup { Setup }
import ./access
import ./game { Game }
import ./player_names
import ./state { State }

const max_daily_games = 100
const max_waiting_games = 10

// Returns the new game's id. A transaction can't draw a random code, so that's done first.
export mutation host(_user: User, chosen: Setup) -> After<NewGame, Text> {
  After(NewGame { setup: chosen, code: invite_code.random() })
}

data NewGame { setup: Setup, code: Text }

NewGame is backend.Change {
  fn save(self, _user: User, edit db: State, edit tx: Tx) -> Text {
    open_game(edit db, edit tx, @setup, @code)
  }
}

pub fn open_game(edit db: State, edit tx: Tx, chosen: Setup, code: Str) -> Text {
  claim if succeeds {
    (old db).games.row(result) is none
      and db.games.differs_only_at((old db).games, result)
      and identical(
        db.game(result),
        some(Game { setup: chosen, code, players: [tx.user_id], hosted_at: tx.now }),
      )
      and identical(db.names, (old db).names)
  }

  claim if succeeds { db.hosted_lately(tx.user_id, tx.now).size <= 100 }

  if access.count_hosted(db, tx.user_id, tx.now) >= max_daily_games {
    fail calls.invalid(
      "You've hosted {max_daily_games} games in the last 24 hours. Try again later, or ask a friend to host."
    )
  }

  unbegun = access.own_games(db, tx.user_id)
    .count(((_, game)) => game.is_hosted_by(tx.user_id) and not game.has_begun())
  if unbegun >= max_waiting_games {
    fail calls.invalid("You have {unbegun} games waiting for players. Begin or call off one first.")
  }

  id = tx.new_id()
  db.add_game(id, Game { setup: chosen, code, players: [tx.user_id], hosted_at: tx.now })
  id
}

// `setup_seen` is what the host's form began with, so that it can't undo a save from another tab.
export mutation change_settings(
  user: User,
  edit db: State,
  id: Text,
  setup_seen: Setup,
  chosen: Setup,
) {
  claim succeeds
    == (waiting(old db, id) is some(was)
      and was.players[0] == user.id
      and (chosen == was.setup or (was.players.size == 1 and setup_seen == was.setup)))
  claim if fails { identical(db, old db) }
  claim if succeeds {
    identical(db.names, (old db).names)
      and db.games.differs_only_at((old db).games, id)
      and (old db).game(id) is some(was)
      and db.game(id) == Game { ..was, setup: chosen }
  }

  game = access.waiting_game_as_host(db, user.id, id)
  if chosen == game.setup { return }
  if game.has_guests() {
    fail calls.invalid("Someone has sat down to these settings, so they can't be changed.")
  }

  if setup_seen != game.setup {
    fail calls.invalid("You've changed the settings since you opened this. Cancel, and look again.")
  }

  db.save_game(id, Game { ..game, setup: chosen })
}

// `game_id` is only given to someone who already has a seat.
pub data Invitation { setup: Setup, names: List<Text>, game_id: Text? }

export query invitation(user: User, db: State, code: Text) -> Invitation {
  (id, game) = access.invited_game(db, user.id, code)
  Invitation {
    setup: game.setup,
    names: player_names.in_game(db, game),
    game_id: if game.players.has(user.id) { id } else { none },
  }
}

// Returns the game's id. `setup_seen` is what the invitation showed, which the host may have just
// corrected. A page from an earlier release doesn't send it.
export mutation take_seat(
  user: User,
  edit db: State,
  code: Text,
  setup_seen: Setup? = none,
) -> Text {
  // `State.rules` can't see what was typed, so it would let anyone sit down in any waiting game.
  claim if succeeds {
    db.games.differs_only_at((old db).games, result)
      and (old db).game(result) is some(was)
      and (was.players.has(user.id) or was.code == invite_code.normalized(code))
  }

  // Nobody sits down to other settings than they were shown.
  claim if succeeds and setup_seen is some(seen) {
    (old db).game(result)?.players.has(user.id) == true or db.game(result)?.setup == seen
  }

  (id, game) = access.invited_game(db, user.id, code)
  if setup_seen is some(seen) and seen != game.setup and not game.players.has(user.id) {
    fail calls.invalid("The host has just changed the settings. Look them over, and try again.")
  }

  seat(edit db, user.id, id, game)
  id
}

// `found` is the game that this user's code led to, once its settings have been checked.
pub fn seat(edit db: State, user_id: Str, id: Str, found: Game) {
  proved require identical(db.game(id), some(found))
  proved require found.players.has(user_id)
    or (found.play is none and not found.removed.has(user_id))
  spec before = old db
  claim if succeeds {
    db.games.differs_only_at(before.games, id)
      and identical(db.names, before.names)
      and db.game(id) is some(now)
      and if found.players.has(user_id) {
        identical(now, found)
      } else {
        identical(now, Game { ..found, players: found.players + [Text(user_id)] })
      }
  }

  if found.players.has(user_id) { return }
  if found.players.size >= max_seats { fail calls.invalid("All {max_seats} seats are taken.") }
  db.save_game(id, Game { ..found, players: found.players + [Text(user_id)] })
}

export mutation leave(user: User, edit db: State, id: Text) {
  claim succeeds
    == (waiting(old db, id) is some(was) and was.players.has(user.id) and was.players[0] != user.id)
  claim if succeeds { unseats(old db, db, id, user.id, []) }

  game = access.waiting_game(db, user.id, id)
  if game.is_hosted_by(user.id) { fail calls.invalid(host_stays) }
  db.save_game(id, Game { ..game, players: game.players.filter(player => player != user.id) })
}

export mutation remove_player(user: User, edit db: State, id: Text, player_id: Text) {
  claim succeeds
    == (waiting(old db, id) is some(was)
      and was.players[0] == user.id
      and player_id != user.id
      and was.players.has(player_id))
  claim if succeeds { unseats(old db, db, id, player_id, [player_id]) }

  game = access.waiting_game_as_host(db, user.id, id)
  if game.is_hosted_by(player_id) { fail calls.invalid(host_stays) }
  if not game.players.has(player_id) { fail calls.invalid("They've already left.") }
  players = game.players.filter(player => player != player_id)
  db.save_game(id, Game { ..game, players, removed: game.removed + [player_id] })
}

spec fn waiting(db: State, id: Str) -> Game? {
  saved = try db.game(id)
  if saved.play is none { saved } else { none }
}

// Whether nothing has changed, except that this player has lost their seat and these are removed.
spec fn unseats(before: State, after: State, id: Str, player_id: Str, removed: [Text]) -> Bool {
  identical(after.names, before.names)
    and after.games.differs_only_at(before.games, id)
    and before.game(id) is some(was)
    and after.game(id) is some(now)
    and identical(now, Game { ..was, players: now.players, removed: now.removed })
    and now.players == was.players.filter(it => it != player_id)
    and now.removed == was.removed + removed
}

const host_stays = "The host can't leave, but can call the game off."

export mutation call_off(user: User, edit db: State, id: Text) {
  _ = access.waiting_game_as_host(db, user.id, id)
  db.games.remove(id)
}
