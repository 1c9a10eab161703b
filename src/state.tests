// These tests break each rule in `State.rules` on purpose. The mutations never do, so nothing else
// would notice if a rule were weakened or removed.
import ./lobby { friday }

fn is_allowed(user_id: Str, make_edit: fn(edit State)) -> Bool {
  before = State {}
  var after = copy before, tx = saved_state.fake_tx(user_id, Moment.epoch())
  make_edit(edit after)
  saved_state.run_rules(before, after, edit tx)
  tx.broken_rule is none
}

test "nobody can set someone else's name" {
  expect is_allowed("ann", db => db.names.put("ann", "Ann"))
  expect not is_allowed("bo", db => db.names.put("ann", "Ann"))
}

test "a new game seats only its host" {
  expect is_allowed("ann", db => db.save_game("1", Game {
    setup: friday,
    code: "C",
    players: ["ann"],
  }))

  expect not is_allowed("ann", db => db.save_game("1", Game {
    setup: friday,
    code: "C",
    players: ["ann", "bo"],
  }))
}
