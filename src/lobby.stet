// Hosting a game, and gathering its players.
import calls
import server/backend { After, Tx, User }
import ../share/setup { Setup }
import ./access
import ./game { Game }
import ./invite_code
import ./state { State }

const max_waiting_games = 10

// Returns the new game's id. A transaction can't draw a random code, so that's done first.
export mutation host(_user: User, chosen: Setup) -> After<NewGame, Text> {
  After(NewGame { setup: chosen, code: invite_code.random() })
}

data NewGame { setup: Setup, code: Text }

NewGame is backend.Change {
  fn save(self, _user: User, edit db: State, edit tx: Tx) -> Text {
    add_game(edit db, edit tx, @setup, @code)
  }
}

pub fn add_game(edit db: State, edit tx: Tx, chosen: Setup, code: Str) -> Text {
  waiting = access.own_games(db, tx.user_id)
    .count(((_, game)) => game.is_hosted_by(tx.user_id) and not game.has_begun())
  if waiting >= max_waiting_games {
    fail calls.invalid("You have {waiting} games waiting for players. Begin or call off one first.")
  }

  id = tx.new_id()
  db.save_game(id, Game { setup: chosen, code, players: [tx.user_id] })
  id
}
