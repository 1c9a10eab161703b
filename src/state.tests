// These tests break each rule in `State.rules` on purpose. The mutations never do, so nothing else
// would notice if a rule were weakened or removed.
import ./lobby { friday }

// Ann is the host.
const waiting = Game { setup: friday, code: "CODE", players: ["ann", "bo", "cy"] }

// Returns the name of the rule that stops this user from changing a game so, if one does.
fn broken_rule(user_id: Str, was: Game?, now: Game?, at: Moment = Moment.epoch()) -> Text? {
  var before = State {}
  if was is some(game) { before.save_game("1", game) }
  var after = copy before, tx = saved_state.fake_tx(user_id, at)
  if now is some(game) { after.save_game("1", game) } else { after.games.remove("1") }
  saved_state.run_rules(before, after, edit tx)
  tx.broken_rule.map(broken => "{broken.text()}")
}

fn seating(players: List<Text>) -> Game { Game { ..waiting, players } }

test "nobody can set someone else's name" {
  user_id = each("ann", "bo")
  var after = State {}, tx = saved_state.fake_tx(user_id, Moment.epoch())
  after.names.put("ann", "Ann")
  saved_state.run_rules(State {}, after, edit tx)
  expect (tx.broken_rule is none) == (user_id == "ann")
}

test "nobody is seated by someone else, or twice" {
  rule = "nobody is seated by someone else, or twice"
  expect broken_rule("ann", none, seating(["ann"])) is none
  expect broken_rule("di", waiting, seating(["ann", "bo", "cy", "di"])) is none
  expect broken_rule("ann", none, waiting) == rule
  expect broken_rule("ann", waiting, seating(["ann", "bo", "cy", "di"])) == rule
  expect broken_rule("bo", waiting, seating(["ann", "bo", "cy", "bo"])) == rule
}

test "only the host removes a player or calls a game off" {
  rule = "only the host begins a game, removes a player or calls it off"
  expect broken_rule(each("ann", "cy"), waiting, seating(["ann", "bo"])) is none
  expect broken_rule("bo", waiting, seating(["ann", "bo"])) == rule
  expect broken_rule("bo", waiting, seating(["bo", "ann", "cy"])) == rule
  expect broken_rule("ann", waiting, none) is none
  expect broken_rule("bo", waiting, none) == rule
}
