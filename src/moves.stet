// Playing a game. The rules of play are in share/duel.stet, and this says who is playing.
import calls
import server/backend { Tx, User }
import ../share/duel { Duel, Refusal, Seats }
import ../share/line { Pair }
import ./access
import ./game { Game, Play }
import ./state { State }

// `player_ids` is who the host saw, so that they don't begin without a friend who has just left.
export mutation begin(user: User, edit db: State, edit tx: Tx, id: Text, player_ids: List<Text>) {
  game = access.waiting_game_as_host(db, user.id, id)
  if game.players != player_ids {
    fail calls.invalid("Someone has just come or gone. Look over the players, and begin again.")
  }

  seats = Seats.of(game.players.size) else fail calls.invalid("A game needs at least two players.")
  save_duel(edit db, tx, id, game, Duel {
    opening: game.setup.opening,
    seats,
    rounds: game.setup.rounds,
  })
}

// `turns_seen` is how many turns had been played on the writer's screen.
export mutation write(
  user: User,
  edit db: State,
  edit tx: Tx,
  id: Text,
  turns_seen: Int,
  pair: Pair,
) {
  game = access.own_game(db, user.id, id)
  var current = play_of(game).duel
  current.write(game.seat_of(user.id), turns_seen, pair) catch why { fail refused(why) }
  save_duel(edit db, tx, id, game, current)
}

// Passes over another player whose time is up, so that nobody can hold up a game for good.
export mutation skip(user: User, edit db: State, edit tx: Tx, id: Text, turns_seen: Int) {
  game = access.own_game(db, user.id, id)
  var current = play_of(game).duel
  current.check_up_to_date(turns_seen) catch why { fail refused(why) }
  access.check_may_skip(game, user.id)
  if game.time_left(tx.now) > 0s { fail calls.invalid("Their time isn't up yet.") }
  current.skip(turns_seen) catch why { fail refused(why) }
  save_duel(edit db, tx, id, game, current)
}

export mutation resign(user: User, edit db: State, edit tx: Tx, id: Text) {
  game = access.own_game(db, user.id, id)
  var current = play_of(game).duel
  current.resign(game.seat_of(user.id)) catch why { fail refused(why) }
  save_duel(edit db, tx, id, game, current)
}

fn play_of(game: Game) -> Play {
  game.play else fail calls.invalid("The game hasn't begun yet.")
}

// The clock starts over whenever the turn passes.
fn save_duel(edit db: State, tx: Tx, id: Str, game: Game, current: Duel) {
  turn_began = match game.play {
    some(earlier) if earlier.duel.turns.size == current.turns.size => earlier.turn_began
    else => tx.now
  }

  db.save_game(id, Game { ..game, play: Play { duel: current, turn_began } })
}

fn refused(why: Refusal) -> calls.CallError { calls.invalid(explanation(why)) }

table explanation(why: Refusal) -> Str {
  :game_over        => "The game is over."
  :older_line       => "The game has moved on since you saw it. Take another look at the line."
  :not_your_turn    => "It isn't your turn."
  :repeated_pair    => "That pair is already on the line. Choose another."
  :already_resigned => "You've already resigned."
}
