// Playing again with the same friends. Each of them has to ask, so nobody is seated against their
// will.
import calls
import server/backend { After, Tx, User }
import ../share/duel { max_seats }
import ../share/invite_code
import ../share/setup { Opening, Setup }
import ./access
import ./game { Game }
import ./game_rules
import ./lobby
import ./state { State }

// Where a player goes once they've asked. With an `invitation`, they have no seat yet.
pub type Destination = seat(game_id: Text) | invitation(code: Text)

// The first to ask hosts the rematch, and the others join it.
export mutation ask(_user: User, id: Text) -> After<JoinOrHost, Destination> {
  After(JoinOrHost { id, code: invite_code.random(), opening: setup.random_opening() })
}

// `id` is the finished game's. `code` and `opening` are for the rematch, if this player hosts it.
data JoinOrHost { id: Text, code: Text, opening: Opening }

JoinOrHost is backend.Change {
  fn save(self, user: User, edit db: State, edit tx: Tx) -> Destination {
    // This changes two games. Without this claim, the proof of `State.rules` gets lost in them.
    claim if succeeds and user.id == tx.user_id { all_changed_fairly(old db, db, user.id, tx.now) }
    claim if succeeds { is_within_limit(old db, db, tx.user_id, tx.now) }
    claim if succeeds { seats_only_as_shown(old db, db, @id, user.id) }

    finished = access.own_game(db, user.id, @id)
    if not finished.is_over() { fail calls.invalid("This game isn't over yet.") }
    match offered_code(db, finished) {
      some(code) => join(edit db, user.id, code, finished.setup)
      none => @host(edit db, edit tx, user.id, finished)
    }
  }
}

fn JoinOrHost.host(self, edit db: State, edit tx: Tx, user_id: Str, finished: Game) -> Destination {
  proved require identical(db.game(@id), some(finished))
  proved require finished.is_over() and finished.players.has(user_id)
  claim if succeeds and user_id == tx.user_id { all_changed_fairly(old db, db, user_id, tx.now) }

  // If the limits on hosting refuse the new game, this isn't saved either.
  db.save_game(@id, Game { ..finished, rematch_code: @code })
  new_id = lobby.open_game(edit db, edit tx, Setup { ..finished.setup, opening: @opening }, @code)

  // The new game is fair, so is the finished one, and no other has changed.
  prove if user_id == tx.user_id {
    game_rules.is_fair((old db).game(new_id), db.game(new_id), user_id, tx.now)
  }

  prove game_rules.is_fair((old db).game(@id), db.game(@id), user_id, tx.now)
  prove every id: Text {
    id == new_id or id == @id or game_rules.is_fair((old db).game(id), db.game(id), user_id, tx.now)
  } by {
    game_rules.no_change_is_fair(db.game(id), user_id, tx.now)
  }

  :seat(new_id)
}

// A rematch's opening digits are always fresh, so a player expects only the other settings to last.
fn join(edit db: State, user_id: Str, code: Str, setup_seen: Setup) -> Destination {
  (id, again) = access.invited_game(db, user_id, code) catch error {
    if error.kind is :not_found { fail calls.invalid("The rematch has begun without you.") }
    fail error
  }

  is_as_seen = again.setup == Setup { ..setup_seen, opening: again.setup.opening }
  if not is_as_seen and not again.players.has(user_id) { return :invitation(code) }
  lobby.seat(edit db, user_id, id, again)
  :seat(id)
}

// It's `closed` to a player if the rematch has begun or filled up without them, or removed them.
pub type Offer = not_asked | open | closed

pub fn offer_to(db: State, user_id: Str, finished: Game) -> Offer {
  code = offered_code(db, finished) else return :not_asked
  (_, again) = access.invited_game(db, user_id, code) catch _ { return :closed }
  if again.players.has(user_id) or again.players.size < max_seats { :open } else { :closed }
}

// This is none again if the rematch is called off, so that someone else can ask.
fn offered_code(db: State, finished: Game) -> Text? {
  code = try finished.rematch_code
  if db.games.count_by(it => it.code, code) > 0 { code } else { none }
}

spec fn all_changed_fairly(before: State, after: State, user_id: Str, time: Moment) -> Bool {
  identical(after.names, before.names) and every id: Text {
    game_rules.is_fair(before.game(id), after.game(id), user_id, time)
  }
}

// Joining adds no game, so only hosting has to be within the limit.
spec fn is_within_limit(before: State, after: State, user_id: Str, time: Moment) -> Bool {
  after.hosted_lately(user_id, time).size <= 100
    or every id: Text { before.game(id) is not none or after.game(id) is none }
}

// The finished game's settings are the only ones that this player has been shown.
spec fn seats_only_as_shown(before: State, after: State, finished_id: Str, user_id: Str) -> Bool {
  before.game(finished_id) is some(seen) and every id: Text {
    if after.game(id) is some(now) and is_newly_seated(before.game(id), now, user_id) {
      (now.setup.title, now.setup.format) == (seen.setup.title, seen.setup.format)
        and (now.setup.rounds, now.setup.pace) == (seen.setup.rounds, seen.setup.pace)
    }
  }
}

spec fn is_newly_seated(was: Game?, now: Game, user_id: Str) -> Bool {
  now.players.has(user_id) and was?.players.has(user_id) != true
}
