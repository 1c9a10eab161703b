// What the server saves, and the rules that every change has to follow.
import server/members
import server/private_rows { Private }
import server/saved_state
import server/store
import ./game { Game }
import ./game_rules

pub type UserName = Text
  where not it.is_blank() and it.char_count() <= 30, "Enter a name of up to 30 characters."

pub data GameIndexes { player: store.Index<Text>, code: store.Index<Text> }

pub GameIndexes is store.Indexes<Text, Private<Game>> {
  fn add_keys(edit self, _id: Text, stored: Private<Game>) {
    for player in stored.read_for_index(@player).players { @player.add(player) }
    @code.add_unique(stored.read_for_index(@code).code)
  }
}

pub type State {
  // By user id. Other people are shown these, and never email addresses.
  pub names: store.Table<Text, UserName> = store.Table(),

  // By id. Players share a game, so each row's owner is its own id.
  pub games: store.Table<Text, Private<Game>, store.InMemory, GameIndexes> = store.Table(),
}

pub State is store.Tables

pub fn State.save_game(edit self, id: Str, take game: Game) { @games.put(id, Private(id, game)) }

pub const database = saved_state.Database<State>.new()

// Users sign in with an email address that they've shown is theirs. Their session is in a cookie.
pub const store_options: saved_state.Options = saved_state.Options {
  members: members.Options { token_transport: :cookie, names: :confirmed_emails },
}

pub State is saved_state.Stored {
  keeps_members = true
  keeps_jobs = true

  // This runs after every change. If a rule is broken, nothing is saved.
  fn rules(before: State, after: State, edit tx: saved_state.Tx) {
    State { names, games } = after

    only_own_name = names.all_changes(before.names, (member_id, _, _) => member_id == tx.user_id)
    tx.guard_rule("nobody can set someone else's name", only_own_name)

    seats_are_chosen = games.all_changes(before.games, (_, was, now) => {
      game_rules.seats_are_chosen(inside(was), inside(now), tx.user_id)
    })

    tx.guard_rule("nobody is seated by someone else, or twice", seats_are_chosen)

    host_decides = games.all_changes(before.games, (_, was, now) => {
      game_rules.host_decides(inside(was), inside(now), tx.user_id)
    })

    tx.guard_rule("only the host begins a game, removes a player or calls it off", host_decides)

    line_only_grows = games.all_changes(before.games, (_, was, now) => {
      game_rules.line_only_grows(inside(was), inside(now))
    })

    tx.guard_rule("nothing that has been played is changed or deleted", line_only_grows)

    pairs_are_fair = games.all_changes(before.games, (_, was, now) => {
      game_rules.pairs_are_fair(inside(was), inside(now), tx.user_id)
    })

    tx.guard_rule("a pair is new, and written by the player whose turn it is", pairs_are_fair)

    turns_are_kept = games.all_changes(before.games, (_, was, now) => {
      game_rules.turns_are_kept(inside(was), inside(now), tx.now)
        and game_rules.clock_is_honest(inside(was), inside(now), tx.now)
    })

    tx.guard_rule("nobody loses their turn before their time is up", turns_are_kept)

    resigns_for_self = games.all_changes(before.games, (_, was, now) => {
      game_rules.resigns_for_self(inside(was), inside(now), tx.user_id)
    })

    tx.guard_rule("nobody resigns for someone else", resigns_for_self)
  }
}

// Only `State.rules` may call this, as main.stet claims.
fn inside(stored: Private<Game>?) -> Game? {
  row = try stored
  row.read(private_rows.read_as(row.owner))
}
