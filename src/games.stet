// What players are shown of their games.
import server/backend { User }
import ../share/setup { Setup }
import ./access
import ./account
import ./state { State }

pub data GameView { key id: Text, setup: Setup, names: List<Text> }

// Gives the newest game first.
export query mine(user: User, db: State) -> List<GameView> {
  var views = List<GameView>()
  for row in db.games.all_with_key(it => it.player, user.id).reversed() {
    game = access.as_player(row.value(), user.id) else continue
    names = game.players.map(player => account.name_of(db, player))
    views.push(GameView { id: row.key(), setup: game.setup, names })
  }

  views
}
