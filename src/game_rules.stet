// How a saved game may change, whichever mutation changes it. Each rule is given the game as it
// `was` and as it is `now`, which is none before it's created and after it's deleted.
import ../share/duel { Duel, Turn }
import ./game { Game, Play }

// The players stay as they were, or one leaves, or this user takes the next seat.
pub fn seats_are_chosen(was: Game?, now: Game?, user_id: Str) -> Bool {
  after = now else return true
  before = was else return after.players == [user_id]
  if after.players == before.players + [user_id] { return not before.players.has(user_id) }
  after.players == before.players
    or before.players.any(leaver => after.players == before.players.filter(it => it != leaver))
}

// All that anyone else can do to a waiting game is come and go.
pub fn host_decides(was: Game?, now: Game?, user_id: Str) -> Bool {
  before = was else return now?.has_begun() != true
  if before.has_begun() or before.is_hosted_by(user_id) { return true }
  after = now else return false
  after == Game { ..before, players: after.players }
    and after.players[0] == before.players[0]
    and before.players.all(player => after.players.has(player) or player == user_id)
}

// Whoever is unseated by someone else is listed as removed for good, and gets no seat after that.
pub fn removed_stay_out(was: Game?, now: Game?, user_id: Str) -> Bool {
  before = was else return true
  after = now else return true
  after.removed.starts_with(before.removed)
    and before.players.all(it => after.players.has(it) or it == user_id or after.removed.has(it))
    and after.players.all(it => before.players.has(it) or not after.removed.has(it))
}

// The host's powers go with the first seat, so nobody else may come to have it.
pub fn host_stays(was: Game?, now: Game?) -> Bool {
  before = was else return true
  after = now else return true
  after.players[0] == before.players[0]
}

// Guests keep the settings that they sat down to, so those change only while the host is alone. A
// link goes on working, and a rematch is found by its code.
pub fn code_and_agreed_settings_stay(was: Game?, now: Game?) -> Bool {
  before = was else return true
  after = now else return true
  after.code == before.code
    and (after.setup == before.setup or (not before.has_guests() and not after.has_guests()))
}

// The limit on hosting goes by this time, so a game mustn't be backdated or left without one.
pub fn hosting_time_is_honest(was: Game?, now: Game?, time: Moment) -> Bool {
  after = now else return true
  before = was else return after.hosted_at == time
  after.hosted_at == before.hosted_at
}

// What has become of the line that was in play. If a match has moved on, it's one of the earlier.
pub fn same_duel(was: Game?, now: Game?) -> Duel? {
  (before, after) = (try was?.play, try now?.play)
  after.earlier.get(before.earlier.size) else after.duel
}

// A game begins with just its opening digits, and its turns are then added to until it's over.
pub fn line_only_grows(was: Game?, now: Game?) -> Bool {
  before = was else return true
  old_duel = before.play?.duel else return now?.play is none or begins_cleanly(now)
  after = now else return false
  new_duel = same_duel(was, now) else return false
  after.players == before.players
    and after.setup == before.setup
    and (new_duel.opening, new_duel.seats) == (old_duel.opening, old_duel.seats)
    and (new_duel.rounds, new_duel.lead) == (old_duel.rounds, old_duel.lead)
    and new_duel.turns.starts_with(old_duel.turns)
    and (new_duel == old_duel or not old_duel.is_over())
    and (new_duel.turns.size == old_duel.turns.size or is_last_turn_in_play(new_duel))
}

// A change can end the game and then add turns, so it isn't enough that it wasn't over before.
fn is_last_turn_in_play(duel: Duel) -> Bool {
  duel.turns.size <= duel.seats * duel.rounds and duel.seats - duel.resigned.size >= 2
}

fn begins_cleanly(now: Game?) -> Bool {
  game = now else return false
  Play { duel: first, earlier, .. } = game.play else return false
  earlier.is_empty()
    and first == Duel { opening: game.setup.opening, seats: first.seats, rounds: game.setup.rounds }
}

// A match keeps its finished games, and the change that ends one begins the next, if there is one.
pub fn games_follow_in_turn(was: Game?, now: Game?) -> Bool {
  before = was?.play else return true
  game = now else return true
  after = game.play else return true
  if after.earlier == before.earlier {
    return after.duel == before.duel or not is_next_due(game, after.duel)
  }

  finished = after.earlier.last() else return false
  after.earlier.size == before.earlier.size + 1
    and after.earlier.starts_with(before.earlier)
    and not before.duel.is_over()
    and is_next_due(game, finished)
    and is_fresh_after(finished, after.duel)
}

fn is_next_due(game: Game, latest: Duel) -> Bool {
  game.setup.format is :whole_match
    and latest.is_over()
    and latest.lead < latest.seats - 1
    and latest.resigned.size < latest.seats - 1
}

// The next seat leads, and all that has happened is that those who resigned have sat out.
fn is_fresh_after(finished: Duel, next: Duel) -> Bool {
  if next != (Duel { ..finished, turns: next.turns, lead: next.lead }) { return false }
  for turn, taken in next.turns {
    if taken is not :sat_out or not next.resigned.has(next.seat_at(turn)) { return false }
  }

  next.lead == finished.lead + 1
    and not next.is_over()
    and not next.resigned.has(next.seat_at(next.turns.size))
}

// A change adds at most one pair. It's a new one, and it's by the player whose turn it was.
pub fn pairs_are_fair(was: Game?, now: Game?, user_id: Str) -> Bool {
  before = was else return true
  old_duel = before.play?.duel else return true
  new_duel = same_duel(was, now) else return true
  for turn in old_duel.turns.size..new_duel.turns.size {
    pair = new_duel.turns[turn].pair() else continue
    if turn != old_duel.turns.size or old_duel.has_pair(pair) { return false }
    if before.players[old_duel.seat_at(turn)] != user_id { return false }
  }

  true
}

// A turn passes without a pair only if its time ran out, or if its player has resigned.
pub fn turns_are_kept(was: Game?, now: Game?, time: Moment) -> Bool {
  before = was else return true
  Play { duel: old_duel, turn_began, .. } = before.play else return true
  new_duel = same_duel(was, now) else return true
  is_time_up = time >= turn_began + before.setup.pace.limit
  for turn in old_duel.turns.size..new_duel.turns.size {
    is_fair = match new_duel.turns[turn] {
      :wrote(_) => true
      :skipped => turn == old_duel.turns.size and is_time_up
      :sat_out => new_duel.resigned.has(new_duel.seat_at(turn))
    }

    if not is_fair { return false }
  }

  true
}

pub fn rivals_skip(was: Game?, now: Game?, user_id: Str) -> Bool {
  before = was else return true
  old_duel = before.play?.duel else return true
  new_duel = same_duel(was, now) else return true
  if new_duel.turns.get(old_duel.turns.size) is not some(:skipped) { return true }
  seat = before.players.find(user_id) else return false
  seat != old_duel.seat_at(old_duel.turns.size) and not old_duel.resigned.has(seat)
}

// A turn's clock starts when the turn does, and nothing else moves it.
pub fn clock_is_honest(was: Game?, now: Game?, time: Moment) -> Bool {
  after = now?.play else return true
  before = was?.play else return after.turn_began == time
  is_same_turn =
    after.earlier.size == before.earlier.size and after.duel.turns.size == before.duel.turns.size
  after.turn_began == if is_same_turn { before.turn_began } else { time }
}

// `Duel.is_over` counts resignations, so a second one by the same player could end the game.
pub fn resigns_for_self(was: Game?, now: Game?, user_id: Str) -> Bool {
  before = was else return true
  old_duel = before.play?.duel else return true
  new_duel = same_duel(was, now) else return true
  if new_duel.resigned == old_duel.resigned { return true }
  seat = before.players.find(user_id) else return false
  new_duel.resigned.starts_with(old_duel.resigned)
    and new_duel.resigned[old_duel.resigned.size..] == [seat]
    and not old_duel.resigned.has(seat)
}

// Otherwise a player who had resigned could write again, or hold up the others.
pub fn resigned_sit_out(was: Game?, now: Game?) -> Bool {
  old_duel = was?.play?.duel else return true
  new_duel = same_duel(was, now) else return true
  new_duel == old_duel
    or new_duel.is_over()
    or not new_duel.resigned.has(new_duel.seat_at(new_duel.turns.size))
}

// A rematch's code gives every player a way into another game, so only one of them may set it.
pub fn players_offer_rematches(was: Game?, now: Game?, user_id: Str) -> Bool {
  after = now else return true
  before = was else return after.rematch_code is none
  after.rematch_code == before.rematch_code or (before.is_over() and before.players.has(user_id))
}

// All of the rules above at once, for proofs. A new rule goes here and in `State.rules`.
pub fn is_fair(was: Game?, now: Game?, user_id: Str, time: Moment) -> Bool {
  seats_are_chosen(was, now, user_id)
    and host_decides(was, now, user_id)
    and removed_stay_out(was, now, user_id)
    and host_stays(was, now)
    and line_only_grows(was, now)
    and games_follow_in_turn(was, now)
    and pairs_are_fair(was, now, user_id)
    and turns_are_kept(was, now, time)
    and rivals_skip(was, now, user_id)
    and clock_is_honest(was, now, time)
    and resigns_for_self(was, now, user_id)
    and resigned_sit_out(was, now)
    and players_offer_rematches(was, now, user_id)
    and code_and_agreed_settings_stay(was, now)
    and hosting_time_is_honest(was, now, time)
}

pub proof fn no_change_is_fair(game: Game?, user_id: Str, time: Moment) {
  claim is_fair(game, game, user_id, time)
}

// What's true of a game whenever it's looked at, however it came to be saved.
pub fn is_sound(game: Game) -> Bool {
  if not are_distinct(game.players) { return false }
  Play { duel, earlier, .. } = game.play else return true
  for index, finished in earlier {
    if finished.lead != index or not is_next_due(game, finished) { return false }
    if not is_sound_duel(finished) or not is_carried_on(finished, duel) { return false }
  }

  duel.lead == earlier.size
    and duel.lead < duel.seats
    and not is_next_due(game, duel)
    and is_sound_duel(duel)
}

// Whether a later game has the same settings as this one, and nobody has come back for it.
fn is_carried_on(finished: Duel, later: Duel) -> Bool {
  (later.opening, later.seats, later.rounds) == (finished.opening, finished.seats, finished.rounds)
    and later.resigned.starts_with(finished.resigned)
}

fn is_sound_duel(duel: Duel) -> Bool {
  are_distinct(duel.resigned)
    and duel.resigned.all(seat => 0 <= seat < duel.seats)
    and duel.resigned.size < duel.seats
    and duel.turns.size <= duel.seats * duel.rounds
    and (duel.is_over() or not duel.resigned.has(duel.seat_at(duel.turns.size)))
    and repeats_no_pair(duel.turns)
}

fn are_distinct<T: Equal + Copy>(items: [T]) -> Bool {
  claim result == items.all_distinct(item => item)

  for second in 0..items.size {
    for first in 0..second {
      if items[first] == items[second] { return false }
    }
  }

  true
}

fn repeats_no_pair(turns: [Turn]) -> Bool {
  claim result == every second in 0..turns.size {
    every first in 0..second {
      turns[second] is not :wrote(_) or turns[first] != turns[second]
    }
  }

  for second in 0..turns.size {
    for first in 0..second {
      if turns[second] is :wrote(_) and turns[first] == turns[second] { return false }
    }
  }

  true
}
