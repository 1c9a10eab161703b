// Hosting a game within the two limits, and calling it off.
part of lobby

const max_daily_games = 100
const max_waiting_games = 10

// Returns the new game's id. A transaction can't draw a random code, so that's done first.
export mutation host(_user: User, chosen: Setup) -> After<NewGame, Text> {
  After(NewGame { setup: chosen, code: invite_code.random() })
}

data NewGame { setup: Setup, code: Text }

NewGame is backend.Change {
  fn save(self, _user: User, edit db: State, edit tx: Tx) -> Text {
    open_game(edit db, edit tx, @setup, @code)
  }
}

pub fn open_game(edit db: State, edit tx: Tx, chosen: Setup, code: Str) -> Text {
  claim if succeeds {
    (old db).games.row(result) is none
      and db.games.differs_only_at((old db).games, result)
      and identical(
        db.game(result),
        some(Game { setup: chosen, code, players: [tx.user_id], hosted_at: tx.now }),
      )
      and identical(db.names, (old db).names)
  }

  claim if succeeds { db.hosted_lately(tx.user_id, tx.now).size <= 100 }

  if access.count_hosted(db, tx.user_id, tx.now) >= max_daily_games {
    fail calls.invalid(
      "You've hosted {max_daily_games} games in the last 24 hours. Try again later, or ask a friend to host."
    )
  }

  unbegun = access.own_games(db, tx.user_id)
    .count(((_, game)) => game.is_hosted_by(tx.user_id) and not game.has_begun())
  if unbegun >= max_waiting_games {
    fail calls.invalid("You have {unbegun} games waiting for players. Begin or call off one first.")
  }

  id = tx.new_id()
  db.add_game(id, Game { setup: chosen, code, players: [tx.user_id], hosted_at: tx.now })
  id
}

export mutation call_off(user: User, edit db: State, id: Text) {
  _ = access.waiting_game_as_host(db, user.id, id)
  db.games.remove(id)
}
