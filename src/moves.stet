// Playing a game. The rules of play are in share/duel.stet, and this says who is playing.
import calls
import server/backend { Tx, User }
import ../share/duel { Duel, Refusal, Seats, Turn }
import ../share/line { Pair }
import ../share/series { Series }
import ./access
import ./game { Game, Play }
import ./game_rules
import ./state { State }

// `player_ids` is who the host saw, so that they don't begin without a friend who has just left.
export mutation begin(user: User, edit db: State, edit tx: Tx, id: Text, player_ids: List<Text>) {
  spec was = (old db).game(id)
  claim succeeds
    == (was is some(saved)
      and saved.play is none
      and saved.players[0] == user.id
      and saved.players == player_ids
      and player_ids.size >= 2)
  claim if succeeds {
    was is some(saved)
      and db.game(id)?.play?.duel is some(first)
      and first
        == Duel { opening: saved.setup.opening, seats: first.seats, rounds: saved.setup.rounds }
      and db.game(id)?.play?.earlier.size == 0
      and only_play_changed(old db, db, id, tx.now)
  }

  game = access.waiting_game_as_host(db, user.id, id)
  if game.players != player_ids {
    fail calls.invalid("Someone has just come or gone. Look over the players, and begin again.")
  }

  seats = Seats.of(game.players.size) else fail calls.invalid("A game needs at least two players.")
  first = Duel { opening: game.setup.opening, seats, rounds: game.setup.rounds }
  db.save_game(id, Game { ..game, play: Play { duel: first, turn_began: tx.now } })
}

// `turns_seen` is how many turns had been played on the writer's screen, and `games_seen` how many
// games of a match had come before that one.
export mutation write(
  user: User,
  edit db: State,
  edit tx: Tx,
  id: Text,
  turns_seen: Int,
  pair: Pair,
  games_seen: Int = 0,
) {
  claim succeeds
    == (seated(old db, id, user.id) is some((was, seat))
      and games_seen == was.earlier.size
      and was.duel.allows(seat, turns_seen, pair))
  claim if succeeds { took_turn(old db, db, id, :wrote(pair), tx.now) }

  // However it's sent, a move against an older line or game is refused and leaves no trace.
  claim if (old db).game(id)?.play?.duel.turns.size != turns_seen
      or (old db).game(id)?.play?.earlier.size != games_seen {
    fails and identical(db, old db)
  }

  game = access.own_game(db, user.id, id)
  var duel = duel_seen(game, games_seen)
  duel.write(game.seat_of(user.id), turns_seen, pair) catch why { fail refused(why) }
  save_duel(edit db, tx, id, game, duel)
}

// Passes over another player whose time is up, so that nobody can hold up a game for good.
export mutation skip(
  user: User,
  edit db: State,
  edit tx: Tx,
  id: Text,
  turns_seen: Int,
  games_seen: Int = 0,
) {
  claim succeeds
    == (seated(old db, id, user.id) is some((was, seat))
      and not was.duel.is_over()
      and games_seen == was.earlier.size
      and turns_seen == was.duel.turns.size
      and seat != was.duel.seat_at(was.duel.turns.size)
      and not was.duel.resigned.has(seat)
      and (old db).game(id) is some(saved)
      and tx.now >= was.turn_began + saved.setup.pace.limit)
  claim if succeeds { took_turn(old db, db, id, :skipped, tx.now) }

  game = access.own_game(db, user.id, id)
  var duel = duel_seen(game, games_seen)
  duel.check_up_to_date(turns_seen) catch why { fail refused(why) }
  access.check_may_skip(duel, game.seat_of(user.id))
  if game.time_left(tx.now) > 0s { fail calls.invalid("Their time isn't up yet.") }
  duel.skip(turns_seen) catch why { fail refused(why) }
  save_duel(edit db, tx, id, game, duel)
}

// A player who resigns from a game of a match is out of the rest too.
export mutation resign(user: User, edit db: State, edit tx: Tx, id: Text) {
  claim succeeds
    == (seated(old db, id, user.id) is some((was, seat))
      and not was.duel.is_over()
      and not was.duel.resigned.has(seat))
  claim if succeeds {
    seated(old db, id, user.id) is some((was, seat))
      and db.game(id)?.series() is some(now)
      and now.duel_at(was.earlier.size).follows_resignation(was.duel, seat)
      and goes_on(old db, db, id)
      and only_play_changed(old db, db, id, tx.now)
  }

  game = access.own_game(db, user.id, id)
  var duel = series_of(game).duel
  duel.resign(game.seat_of(user.id)) catch why { fail refused(why) }
  save_duel(edit db, tx, id, game, duel)
}

fn series_of(game: Game) -> Series {
  game.series() else fail calls.invalid("The game hasn't begun yet.")
}

// The game in play, so long as it's the one that the player saw.
fn duel_seen(game: Game, games_seen: Int) -> Duel {
  series = series_of(game)
  series.check_up_to_date(games_seen) catch why { fail refused(why) }
  series.duel
}

// If the move has ended a game of a match, this saves the next with it. The clock starts over
// whenever the turn passes.
fn save_duel(edit db: State, tx: Tx, id: Str, game: Game, moved: Duel) {
  Series { earlier, duel, .. } = series_of(game).after_move(moved)
  turn_began = match game.play {
    some(was) if was.earlier.size == earlier.size and was.duel.turns.size == duel.turns.size =>
      was.turn_began
    else => tx.now
  }

  db.save_game(id, Game { ..game, play: Play { duel, turn_began, earlier } })
}

fn refused(why: Refusal) -> calls.CallError { calls.invalid(explanation(why)) }

table explanation(why: Refusal) -> Str {
  :game_over        => "The game is over."
  :older_line       => "The game has moved on since you saw it. Take another look at the line."
  :not_your_turn    => "It isn't your turn."
  :repeated_pair    => "That pair is already on the line. Choose another."
  :already_resigned => "You've already resigned."
}

// The saved game's play and this user's seat in it, if it has begun and they have one.
spec fn seated(db: State, id: Str, user_id: Str) -> (Play, Int)? {
  saved = try db.game(id)
  (try saved.play, try saved.players.find(user_id))
}

// Whether the saved game has gained this turn, and any that resigned players sit out after it.
spec fn took_turn(before: State, after: State, id: Str, turn: Turn, time: Moment) -> Bool {
  before.game(id)?.play is some(was)
    and after.game(id)?.series() is some(now)
    and now.duel_at(was.earlier.size).follows(was.duel, turn)
    and goes_on(before, after, id)
    and only_play_changed(before, after, id, time)
}

// Whether a match's earlier games are as they were, and its next has begun just if that was due.
spec fn goes_on(before: State, after: State, id: Str) -> Bool {
  before.game(id)?.series() is some(was)
    and after.game(id)?.series() is some(now)
    and now.continues(was, now.duel_at(was.earlier.size))
}

// Whether nothing has changed but this game's play, whose clock has restarted if the turn passed.
spec fn only_play_changed(before: State, after: State, id: Str, time: Moment) -> Bool {
  identical(after.names, before.names)
    and after.games.differs_only_at(before.games, id)
    and before.game(id) is some(was)
    and after.game(id) is some(now)
    and identical(now, Game { ..was, play: now.play })
    and game_rules.clock_is_honest(was, now, time)
}
