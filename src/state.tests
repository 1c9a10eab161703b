// These tests break each rule in `State.rules` on purpose. The mutations never do, so nothing else
// would notice if a rule were weakened or removed.
import ../share/duel { Duel, Seat, Turn }
import ../share/helpers { pair }
import ../share/setup { Setup }
import ./game { Play }
import ./helpers/samples { friday }

// Ann is the host.
const waiting = Game {
  setup: friday,
  code: "CODE",
  players: ["ann", "bo", "cy"],
  hosted_at: Moment.epoch(),
}

const without_cy = Game { ..waiting, players: ["ann", "bo"], removed: ["cy"] }

// Returns the name of the rule that stops this user from changing a game so, if one does.
fn broken_rule(user_id: Str, was: Game?, now: Game?, at: Moment = Moment.epoch()) -> Text? {
  var before = State {}
  if was is some(game) { before.save_game("1", game) }
  var after = copy before, tx = saved_state.fake_tx(user_id, at)
  if now is some(game) { after.save_game("1", game) } else { after.games.remove("1") }
  saved_state.run_rules(before, after, edit tx)

  // harms.stet starts from `is_fair`, so that has to ask just what the server does.
  expect game_rules.is_fair(was, now, user_id, at) == (tx.broken_rule is none)
  tx.broken_rule.map(broken => "{broken.text()}")
}

fn seating(players: List<Text>) -> Game { Game { ..waiting, players } }

// The game after these turns. They go Ann, Bo, Cy, and then Bo, Cy, Ann.
fn after_turns(turns: List<Turn>, resigned: List<Int> = [], at: Moment = Moment.epoch()) -> Game {
  duel = Duel { opening: friday.opening, seats: 3, rounds: friday.rounds, turns, resigned }
  Game { ..waiting, play: Play { duel, turn_began: at } }
}

fn after_pairs(pairs: [Int]) -> Game { after_turns(pairs.map(it => Turn.wrote(pair(it)))) }

test "nobody can set someone else's name" {
  user_id = each("ann", "bo")
  var after = State {}, tx = saved_state.fake_tx(user_id, Moment.epoch())
  after.names.put("ann", "Ann")
  saved_state.run_rules(State {}, after, edit tx)
  expect (tx.broken_rule is none) == (user_id == "ann")
}

test "nobody is seated by someone else, or twice" {
  rule = "nobody is seated by someone else, or twice"
  expect broken_rule("ann", none, seating(["ann"])) is none
  expect broken_rule("di", waiting, seating(["ann", "bo", "cy", "di"])) is none
  expect broken_rule("ann", none, waiting) == rule
  expect broken_rule("ann", waiting, seating(["ann", "bo", "cy", "di"])) == rule
  expect broken_rule("bo", waiting, seating(["ann", "bo", "cy", "bo"])) == rule
  expect broken_rule("ann", waiting, seating(each(["ann", "bo", "bo"], ["bo", "ann", "cy"])))
    == rule
}

test "only the host begins a game, removes a player or calls it off" {
  rule = "only the host begins a game, removes a player or calls it off"
  expect broken_rule("cy", waiting, seating(["ann", "bo"])) is none
  expect broken_rule("ann", waiting, without_cy) is none
  expect broken_rule("bo", waiting, without_cy) == rule
  expect broken_rule("bo", waiting, seating(["ann", "bo"])) == rule
  expect broken_rule("bo", waiting, seating(["bo", "cy"])) == rule
  expect broken_rule("ann", waiting, after_pairs([])) is none
  expect broken_rule("bo", waiting, after_pairs([])) == rule
  expect broken_rule("ann", waiting, none) is none
  expect broken_rule("bo", waiting, none) == rule
}

test "a player who's removed can't come back" {
  rule = "a player who's removed can't come back"
  expect broken_rule("di", without_cy, Game { ..without_cy, players: ["ann", "bo", "di"] }) is none
  expect broken_rule("cy", without_cy, Game { ..without_cy, players: waiting.players }) == rule

  // The host can't leave them off the list, or take them off it.
  expect broken_rule("ann", each(waiting, without_cy), seating(["ann", "bo"])) == rule
}

test "a game keeps its host" {
  expect broken_rule("ann", waiting, seating(["bo", "cy"])) == "a game keeps its host"
}

test "nothing that has been played is changed or deleted" {
  rule = "nothing that has been played is changed or deleted"
  game = after_pairs([32])
  expect broken_rule("ann", waiting, game) == rule
  expect broken_rule("ann", game, each(after_pairs([]), after_pairs([42]), waiting)) == rule
  expect broken_rule("ann", game, none) == rule
  expect broken_rule("ann", game, Game { ..game, setup: Setup { ..friday, pace: :steady } }) == rule
  expect broken_rule("ann", game, Game { ..game, players: ["bo", "ann", "cy"] }) is not none

  var reopened = copy game
  if edit reopened.play is some(play) { play.duel.opening = [9] }
  expect broken_rule("ann", game, reopened) == rule

  whole_game: List<Int> = [11, 12, 13, 14, 15, 16, 17, 18, 19]
  expect broken_rule("ann", after_pairs(whole_game), after_pairs(whole_game + [21])) == rule
}

test "nobody sits out a turn past the end of the game" {
  rule = "nothing that has been played is changed or deleted"

  // Bo has the last turn. Ann has resigned, and would lead a fourth round.
  (eight, last) = (List.filled(8, Turn.skipped), Turn.wrote(pair(32)))
  last_turn = after_turns(eight, resigned: [0])
  expect broken_rule("bo", last_turn, after_turns(eight + [last], resigned: [0])) is none
  expect broken_rule("bo", last_turn, after_turns(eight + [last, :sat_out], resigned: [0])) == rule

  // Cy's resignation ends the game, so sitting out that turn would score an unfinished round.
  two: List<Turn> = [last, :sat_out]
  two_left = after_turns(two, resigned: [1])
  expect broken_rule("cy", two_left, after_turns(two, resigned: [1, 2])) is none
  expect broken_rule("cy", two_left, after_turns(two + [:sat_out], resigned: [1, 2])) == rule
}

test "a pair is new, and written by the player whose turn it is" {
  rule = "a pair is new, and written by the player whose turn it is"
  game = after_pairs([32])
  expect broken_rule("bo", game, after_pairs([32, 17])) is none
  expect broken_rule(each("ann", "di"), game, after_pairs([32, 17])) == rule
  expect broken_rule("bo", game, after_pairs([32, 32])) == rule
  expect broken_rule("bo", game, after_pairs([32, 17, 44])) == rule
}

test "nobody loses their turn before their time is up" {
  rule = "nobody loses their turn before their time is up"
  (game, early, due) = (after_turns([]), Moment.epoch() + 119s, Moment.epoch() + 2m)
  expect broken_rule("bo", game, after_turns([:skipped], at: due), at: due) is none
  expect broken_rule("bo", game, after_turns([:skipped], at: early), at: early) == rule
  expect broken_rule("bo", game, after_turns([:skipped, :skipped], at: due), at: due) == rule
  expect broken_rule("bo", game, after_turns([:sat_out])) == rule
}

test "only a rival who's still playing skips a turn" {
  rule = "only a rival who's still playing skips a turn"
  due = Moment.epoch() + 2m
  (game, skipped) =
    (after_turns([], resigned: [2]), after_turns([:skipped], resigned: [2], at: due))
  expect broken_rule("bo", game, skipped, at: due) is none
  expect broken_rule(each("ann", "cy", "di"), game, skipped, at: due) == rule
}

test "a turn's clock starts when the turn does" {
  rule = "a turn's clock starts when the turn does"
  (game, later) = (after_turns([]), Moment.epoch() + 2m)
  expect broken_rule("ann", waiting, game, at: later) == rule
  expect broken_rule("bo", game, after_turns([:skipped]), at: later) == rule
  expect broken_rule("ann", game, after_turns([], at: later), at: later) == rule
}

test "nobody resigns for someone else, or twice" {
  rule = "nobody resigns for someone else, or twice"
  (game, without_bo) = (after_turns([]), after_turns([], resigned: [1]))
  expect broken_rule("bo", game, without_bo) is none
  expect broken_rule(each("ann", "di"), game, without_bo) == rule
  expect broken_rule("bo", without_bo, game) == rule
  expect broken_rule("bo", without_bo, after_turns([], resigned: [1, 1])) == rule
}

test "a game never waits for a player who has resigned" {
  rule = "a game never waits for a player who has resigned"
  (game, without_bo, first) =
    (after_turns([]), after_turns([], resigned: [1]), Turn.wrote(pair(32)))
  expect broken_rule("ann", game, after_turns([:sat_out], resigned: [0])) is none
  expect broken_rule("ann", game, after_turns([], resigned: [0])) == rule
  expect broken_rule("ann", without_bo, after_turns([first, :sat_out], resigned: [1])) is none
  expect broken_rule("ann", without_bo, after_turns([first], resigned: [1])) == rule
}

test "only a player offers a rematch, once the game is over" {
  rule = "only a player offers a rematch, once the game is over"
  (playing, over) = (after_turns([]), after_turns([], resigned: [1, 2]))
  expect broken_rule("bo", over, Game { ..over, rematch_code: "NEXT" }) is none
  expect broken_rule("di", over, Game { ..over, rematch_code: "NEXT" }) == rule
  expect broken_rule("bo", playing, Game { ..playing, rematch_code: "NEXT" }) == rule
  expect broken_rule("ann", none, Game { ..seating(["ann"]), rematch_code: "NEXT" }) == rule
}

test "a game keeps its code, and the settings that its guests sat down to" {
  rule = "a game keeps its code, and the settings that its guests sat down to"
  playing = after_pairs([32])
  expect broken_rule("ann", waiting, Game { ..waiting, setup: Setup { ..friday, pace: :steady } })
    == rule
  expect broken_rule(each("ann", "di"), playing, Game { ..playing, code: "MINE" }) == rule
  expect broken_rule("ann", seating(["ann"]), Game { ..seating(["ann"]), code: "MINE" }) == rule

  // Nor can the change that removes the last guest alter what they sat down to.
  emptied = Game { ..seating(["ann"]), removed: ["bo"], setup: match_setup }
  expect broken_rule("ann", seating(["ann", "bo"]), emptied) == rule
}

test "only the host corrects a game's settings" {
  rule = "only the host begins a game, removes a player or calls it off"
  alone = seating(["ann"])
  corrected = Game { ..alone, setup: match_setup }
  expect broken_rule("ann", alone, corrected) is none
  expect broken_rule("di", alone, corrected) == rule
  expect broken_rule("di", alone, Game { ..corrected, players: ["ann", "di"] }) == rule
}

test "a game keeps the time at which it was hosted" {
  rule = "a game keeps the time at which it was hosted"
  (alone, false_time) = (seating(["ann"]), each(none, some(Moment.epoch() - 24h)))
  expect broken_rule("ann", none, Game { ..alone, hosted_at: false_time }) == rule
  expect broken_rule("ann", alone, Game { ..alone, hosted_at: false_time }) == rule
  expect broken_rule("ann", Game { ..alone, hosted_at: false_time }, alone) == rule
}

const match_setup = Setup { ..friday, rounds: 1, format: :whole_match }

// A match of one round, in which these games have been played or begun.
fn match_of(duels: List<Duel>, at: Moment = Moment.epoch()) -> Game {
  last = duels.size - 1
  Game {
    ..waiting,
    setup: match_setup,
    play: Play { duel: duels[last], turn_began: at, earlier: duels[..last] },
  }
}

fn led_by(lead: Seat, turns: List<Turn>, resigned: List<Int> = []) -> Duel {
  Duel { opening: friday.opening, seats: 3, rounds: 1, turns, resigned, lead }
}

fn wrote(pairs: [Int]) -> List<Turn> { pairs.map(it => Turn.wrote(pair(it))) }

// Cy's pair ends the first game.
const nearly_over = led_by(0, wrote([32, 14]))
const first_duel = led_by(0, wrote([32, 14, 27]))
const second_duel = led_by(1, [])

test "a match goes straight on to a fresh line, which the next seat leads" {
  rule = "a match keeps its finished games, and goes straight on to the next"
  was = match_of([nearly_over])
  expect broken_rule("cy", was, match_of([first_duel, second_duel])) is none
  expect broken_rule("cy", was, match_of([first_duel])) == rule
  expect broken_rule("cy", was, match_of([nearly_over, second_duel])) == rule
  expect broken_rule("cy", was, match_of([first_duel, second_duel, led_by(2, [])])) == rule
  next = each(
    led_by(0, []),
    led_by(2, []),
    led_by(1, wrote([55])),
    led_by(1, [:skipped]),
    led_by(1, [:sat_out]),
    led_by(1, [], resigned: [0]),
    Duel { ..second_duel, opening: [9] },
    Duel { ..second_duel, rounds: 2 },
  )

  expect broken_rule("cy", was, match_of([first_duel, next])) == rule
}

test "no game follows a single one, a match's last, or one that has one player left" {
  rule = "a match keeps its finished games, and goes straight on to the next"
  single = Setup { ..match_setup, format: :one_game }
  (was, now) = (match_of([nearly_over]), match_of([first_duel, second_duel]))
  expect broken_rule("cy", Game { ..was, setup: single }, Game { ..now, setup: single }) == rule

  two: List<Duel> = [first_duel, led_by(1, wrote([32, 14, 27]))]
  (last_turn, last) = (match_of(two + [led_by(2, wrote([32, 14]))]), led_by(2, wrote([32, 14, 27])))
  expect broken_rule("bo", last_turn, match_of(two + [last])) is none
  expect broken_rule("bo", last_turn, match_of(two + [last, led_by(3, [])])) == rule

  (two_left, won) = (match_of([led_by(0, [], resigned: [1])]), led_by(0, [], resigned: [1, 2]))
  expect broken_rule("cy", two_left, match_of([won])) is none
  expect broken_rule("cy", two_left, match_of([won, led_by(1, [], resigned: [1, 2])])) == rule
}

test "a match's finished game never changes, and nor does who leads" {
  rule = "a match keeps its finished games, and goes straight on to the next"
  was = match_of([first_duel, second_duel])
  expect broken_rule("bo", was, match_of([led_by(0, wrote([32, 14, 99])), second_duel])) == rule
  expect broken_rule("bo", was, match_of([second_duel])) == rule

  rewritten = "nothing that has been played is changed or deleted"
  expect broken_rule("bo", was, match_of([first_duel, led_by(2, [])])) == rewritten
  expect broken_rule(
    "ann",
    Game { ..waiting, setup: match_setup },
    match_of(each([second_duel], [first_duel, led_by(0, [])])),
  ) == rewritten
}

test "the move that ends a match's game follows the same rules as any other" {
  (was, now, later) =
    (match_of([nearly_over]), match_of([first_duel, second_duel]), Moment.epoch() + 1m)
  expect broken_rule("bo", was, now) == "a pair is new, and written by the player whose turn it is"
  expect broken_rule("cy", was, now, at: later) == "a turn's clock starts when the turn does"
  expect broken_rule("bo", was, match_of([led_by(0, wrote([32, 14]) + [:skipped]), second_duel]))
    == "nobody loses their turn before their time is up"

  resigned = led_by(0, wrote([32, 14]) + [:sat_out], resigned: [2])
  without_cy_now = match_of([resigned, led_by(1, [], resigned: [2])])
  expect broken_rule("cy", was, without_cy_now) is none
  expect broken_rule("bo", was, without_cy_now) == "nobody resigns for someone else, or twice"
  expect broken_rule("cy", was, match_of([resigned, second_duel])) is not none
}

fn with_copies(game: Game, count: Int) -> State {
  var db = State {}
  for i in 0..count { db.add_game("{i}", Game { ..game, code: "{i}" }) }
  db
}

// Returns the name of the rule that stops Ann from saving this game, if one does.
fn rule_against(before: State, id: Str, game: Game, at: Moment) -> Text? {
  var after = copy before, tx = saved_state.fake_tx("ann", at)
  after.save_game(id, game)
  saved_state.run_rules(before, after, edit tx)
  tx.broken_rule.map(broken => "{broken.text()}")
}

fn rule_against_hosting(before: State, at: Moment) -> Text? {
  rule_against(before, "new", Game { ..seating(["ann"]), hosted_at: at }, at)
}

test "nobody hosts more than 100 games in 24 hours" {
  rule = "nobody hosts more than 100 games in 24 hours"
  (game, start) =
    (each(waiting, after_pairs([32]), after_turns([], resigned: [0, 1])), Moment.epoch())
  expect rule_against_hosting(with_copies(game, 99), start) is none
  expect rule_against_hosting(with_copies(game, 100), start) == rule
  expect rule_against_hosting(with_copies(game, 100), start + 24h - 1ms) == rule
  expect rule_against_hosting(with_copies(game, 100), start + 24h) is none

  // Setting the server's clock back doesn't make room.
  expect rule_against_hosting(with_copies(game, 100), start - 48h) == rule
}

test "a guest's games, and those from before the limit, don't count toward it" {
  game = each(seating(["bo", "ann"]), Game { ..waiting, hosted_at: none })
  expect rule_against_hosting(with_copies(game, 100), Moment.epoch()) is none
}

test "the limit doesn't stop a game from beginning, even if its host is over it" {
  begun = Game { ..after_pairs([]), code: "0" }
  expect rule_against(with_copies(waiting, 101), "0", begun, Moment.epoch()) is none
}

// The rules pass this change, so only `State.invariants` can object to the game.
fn is_kept(game: Game) -> Bool {
  var before = State {}, after = State {}, tx = saved_state.fake_tx("ann", Moment.epoch())
  before.save_game("1", game)
  after.save_game("1", Game { ..game, removed: ["di"] })
  saved_state.run_rules(before, after, edit tx)
  tx.broken_rule is none
}

test "a game that no play could have made is refused, whoever saved it" {
  expect is_kept(each(waiting, after_pairs([32, 23]), after_turns(List.filled(9, Turn.skipped))))
  expect not is_kept(
    each(
      seating(["ann", "bo", "bo"]),
      after_pairs([32, 17, 32]),
      after_turns(List.filled(10, Turn.skipped)),
      after_turns([], resigned: [0]),
      after_turns([], resigned: [1, 1]),
      after_turns([], resigned: [3]),
      after_turns([], resigned: [0, 1, 2]),
    )
  )
}

test "a match that no play could have made is refused, whoever saved it" {
  expect is_kept(match_of([first_duel, second_duel]))
  expect not is_kept(
    each(
      match_of([first_duel]),
      match_of([second_duel]),
      match_of([nearly_over, second_duel]),
      match_of([first_duel, led_by(2, [])]),
      match_of([led_by(0, wrote([32, 14, 32])), second_duel]),
      match_of([first_duel, Duel { ..second_duel, opening: [9] }]),
      match_of([Duel { ..first_duel, resigned: [0] }, second_duel]),
      Game { ..match_of([first_duel, second_duel]), setup: friday },
    )
  )
}
