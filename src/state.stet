// What the server saves, and the rules that every change has to follow.
import server/members
import server/private_rows { Private }
import server/saved_state
import server/store
import ./access
import ./game { Game }
import ./game_rules

pub type UserName = Text
  where not it.is_blank() and it.char_count() <= 30, "Enter a name of up to 30 characters."

pub data GameIndexes { player: store.Index<Text>, code: store.Index<Text> }

pub GameIndexes is store.Indexes<Text, Private<Game>> {
  fn add_keys(edit self, _id: Text, stored: Private<Game>) {
    claim every user_id: Text {
      @player.has(user_id)
        == ((old @player).has(user_id) or inside(stored)?.players.has(user_id) == true)
    }

    for player in stored.read_for_index(@player).players { @player.add(player) }
    @code.add_unique(stored.read_for_index(@code).code)
  }
}

pub type State {
  // By user id. Other people are shown these, and never email addresses.
  pub names: store.Table<Text, UserName> = store.Table(),

  // By id. Players share a game, so each row's owner is its own id.
  pub games: store.Table<Text, Private<Game>, store.InMemory, GameIndexes> = store.Table(),
}

pub State is store.Tables

// The game that's saved under this id, for claims. It's never built, so no code can read one by it.
pub spec fn State.game(self, id: Str) -> Game? { inside(@games.row(id)) }

// The ids of all the saved games that this user hosted less than 24 hours before this time.
pub spec fn State.hosted_lately(self, user_id: Str, time: Moment) -> [Text] {
  @games.entries()
    .filter(((_, row)) => {
      inside(row) is some(game)
        and game.players[0] == user_id
        and game.hosted_at is some(then)
        and time - then < 24h
    })
    .map(((id, _)) => id)
}

pub fn State.add_game(edit self, id: Str, take game: Game) { @games.insert(id, Private(id, game)) }
pub fn State.save_game(edit self, id: Str, take game: Game) { @games.put(id, Private(id, game)) }

pub const database = saved_state.Database<State>.new()

// Users sign in with an email address that they've shown is theirs. Their session is in a cookie.
pub const store_options: saved_state.Options = saved_state.Options {
  members: members.Options { token_transport: :cookie, names: :confirmed_emails },
}

pub State is saved_state.Stored {
  keeps_members = true
  keeps_jobs = true

  // This runs after every change, and if a rule is broken, nothing is saved. Each is also proved
  // for every mutation, including any that's added later.
  fn rules(before: State, after: State, edit tx: saved_state.Tx) {
    State { names, games: _ } = after
    (user_id, time) = (copy tx.user_id, tx.now)

    own_name = tx.keeps_rule(
      "nobody can set someone else's name",
      names.all_changes(before.names, (member_id, _, _) => member_id == user_id),
    )
    proved require own_name

    own_seat = tx.keeps_rule(
      "nobody is seated by someone else, or twice",
      all_games(before, after, (was, now) => game_rules.seats_are_chosen(was, now, user_id)),
    )
    proved require own_seat

    only_host = tx.keeps_rule(
      "only the host begins a game, removes a player or calls it off",
      all_games(before, after, (was, now) => game_rules.host_decides(was, now, user_id)),
    )
    proved require only_host

    no_return = tx.keeps_rule(
      "a player who's removed can't come back",
      all_games(before, after, (was, now) => game_rules.removed_stay_out(was, now, user_id)),
    )
    proved require no_return

    same_host = tx.keeps_rule(
      "a game keeps its host",
      all_games(before, after, (was, now) => game_rules.host_stays(was, now)),
    )
    proved require same_host

    lasting_line = tx.keeps_rule(
      "nothing that has been played is changed or deleted",
      all_games(before, after, (was, now) => game_rules.line_only_grows(was, now)),
    )
    proved require lasting_line

    next_game = tx.keeps_rule(
      "a match keeps its finished games, and goes straight on to the next",
      all_games(before, after, (was, now) => game_rules.games_follow_in_turn(was, now)),
    )
    proved require next_game

    fair_pairs = tx.keeps_rule(
      "a pair is new, and written by the player whose turn it is",
      all_games(before, after, (was, now) => game_rules.pairs_are_fair(was, now, user_id)),
    )
    proved require fair_pairs

    kept_turns = tx.keeps_rule(
      "nobody loses their turn before their time is up",
      all_games(before, after, (was, now) => game_rules.turns_are_kept(was, now, time)),
    )
    proved require kept_turns

    fair_skips = tx.keeps_rule(
      "only a rival who's still playing skips a turn",
      all_games(before, after, (was, now) => game_rules.rivals_skip(was, now, user_id)),
    )
    proved require fair_skips

    honest_clock = tx.keeps_rule(
      "a turn's clock starts when the turn does",
      all_games(before, after, (was, now) => game_rules.clock_is_honest(was, now, time)),
    )
    proved require honest_clock

    own_resignation = tx.keeps_rule(
      "nobody resigns for someone else, or twice",
      all_games(before, after, (was, now) => game_rules.resigns_for_self(was, now, user_id)),
    )
    proved require own_resignation

    no_waiting = tx.keeps_rule(
      "a game never waits for a player who has resigned",
      all_games(before, after, (was, now) => game_rules.resigned_sit_out(was, now)),
    )
    proved require no_waiting

    fair_rematch = tx.keeps_rule(
      "only a player offers a rematch, once the game is over",
      all_games(before, after, (was, now) => game_rules.players_offer_rematches(was, now, user_id)),
    )
    proved require fair_rematch

    same_code_and_settings = tx.keeps_rule(
      "a game keeps its code, and the settings that its guests sat down to",
      all_games(before, after, (was, now) => game_rules.code_and_agreed_settings_stay(was, now)),
    )
    proved require same_code_and_settings

    honest_hosting = tx.keeps_rule(
      "a game keeps the time at which it was hosted",
      all_games(before, after, (was, now) => game_rules.hosting_time_is_honest(was, now, time)),
    )
    proved require honest_hosting

    // Only a new game is tested, so the limit can't stop a change to one that exists.
    within_limit = tx.keeps_rule(
      "nobody hosts more than 100 games in 24 hours",
      all_games(
        before,
        after,
        (was, _) => was is not none or access.count_hosted(after, user_id, time) <= 100,
      ),
    )
    proved require within_limit

    // harms.stet starts from `is_fair`, so it mustn't ask for more than the rules above.
    all_fair = tx.keeps_rule(
      "every change to a game is fair",
      all_games(before, after, (was, now) => game_rules.is_fair(was, now, user_id, time)),
    )
    proved require all_fair
  }

  // The rules only see this release's changes. A start also runs this on the games that another
  // release saved, or that came from its backup, and refuses to serve if one is unsound.
  fn invariants(before: State, after: State, edit checks: saved_state.Checks) {
    checks.guard_rule(
      "a game has no repeated pair, seat or resignation, and no turn or game that it can't have",
      all_games(before, after, (_, now) => now.map(game => game_rules.is_sound(game)) else true),
    )
  }
}

// Whether every game that changed obeys this rule. Only `State.rules` and `State.invariants` may
// call it, as main.stet claims.
fn all_games(before: State, after: State, rule: fn(Game?, Game?) -> Bool) -> Bool {
  after.games.all_changes(before.games, (_, was, now) => rule(inside(was), inside(now)))
}

fn inside(stored: Private<Game>?) -> Game? {
  row = try stored
  row.read(private_rows.read_as(row.owner))
}
