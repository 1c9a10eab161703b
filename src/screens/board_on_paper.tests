// Plays generated games in a tab, and compares what it shows with the game on paper.
import sim
import test_tabs { BrowserTab, css }
import server/scenarios { wait }
import ../../share/line { Pair }
import ../../share/paper { Paper, PaperClaim, PaperSeries }
import ../../share/setup { Format, Opening }
import ../helpers/board {
  by_game, choose, colored, game_before, headline, line_on, lit_up, marked_resigned, places, scores,
  totals,
}
import ../helpers/sitting { FewRounds, FewSeats, Sitting }
import ../main { play }

with scenarios

// The tab is always the host's, who has seat 0.
fn who(seat: Int) -> Text {
  if seat == 0 { "You" } else { "p{seat}" }
}

fn in_words(items: [Text]) -> Text {
  [.., last] = items else return ""
  if items.size == 1 { last } else { "{items[..items.size - 1].join(", ")} and {last}" }
}

fn verdict(on_paper: Paper, pair: Pair) -> Text {
  extra = on_paper.count(pair.digit) - pair.count
  if extra == 0 { "true" } else if extra > 0 { "{extra} over" } else { "{-extra} short" }
}

fn expect_board(tab: BrowserTab, on_paper: Paper) {
  (made, seats) = (on_paper.claims, on_paper.totals.size)
  expect line_on(tab) == on_paper.line
  expect tab.texts(css(".claim .caption")) == made.map(it => who(it.writer))
  expect tab.texts(css(".claim .verdict")) == made.map(it => verdict(on_paper, it.pair))
  for (color, ending) in [("exact", "true"), ("short", "short"), ("over", "over")] {
    pairs = made.map(it => it.pair).filter(pair => verdict(on_paper, pair).ends_with(ending))
    expect colored(tab, color) == pairs.map(pair => "{pair.count}{pair.digit}")
  }

  expect tab.texts(css(".tally span")) == List.filled_by(10, digit => "×{on_paper.count(digit)}")
  points = on_paper.totals.map(total => "{total}")
  expect scores(tab) == points and tab.texts(css(".sheet tbody tr > :last-child")) == points
  expect tab.count(css(".history .turn")) == on_paper.turns
  expect tab.count(css(".history .round")) == on_paper.turns / seats
}

fn expect_standings(tab: BrowserTab, on_paper: Paper) {
  winners = on_paper.winners().map(who)
  expect tab.texts(css(".standings .winner .name")) == winners
  expect headline(tab) == match on_paper.to_move() {
    some(0) => "Your turn"
    some(seat) => "p{seat}'s turn"
    none => "{in_words(winners)} {if winners.size == 1 { "won" } else { "tied" }}"
  }

  for seat, note in tab.texts(css(".standings small")) {
    count = on_paper.claims.count(it => it.writer == seat and on_paper.is_true(it.pair))
    expect note.starts_with(if on_paper.still_in.has(seat) { "{count} true" } else { "Resigned" })
  }
}

// What the page should say that this pair does to the claims that are already on the line.
fn consequences(before: Paper, after: Paper) -> Text {
  ruined = before.claims.filter(it => before.is_true(it.pair) and not after.is_true(it.pair))
  mended = before.claims.filter(it => after.is_true(it.pair) and not before.is_true(it.pair))
  var said = List<Text>()
  if not ruined.is_empty() { said.push("Ruins {in_words(ruined.map(named))}.") }
  if not mended.is_empty() { said.push("Makes {in_words(mended.map(named))} true.") }
  said.join(" ")
}

fn named(made: PaperClaim) -> Text {
  whose: Text = if made.writer == 0 { "your" } else { "p{made.writer}'s" }
  "{whose} {made.pair.count} {made.pair.digit}"
}

fn expect_preview(tab: BrowserTab, on_paper: Paper, pair: Pair) {
  choose(tab, pair.count * 10 + pair.digit)
  expect tab.is_disabled("Write it") == (on_paper.has(pair) or on_paper.to_move() != 0)
  if on_paper.has(pair) {
    expect tab.is_visible("{pair.count} {pair.digit} is already on the line.")
    return
  }

  after = Paper { ..on_paper, line: "{on_paper.line}{pair.count}{pair.digit}" }
  expect tab.texts(css(".preview .badge")) == [verdict(after, pair)]
  said = "With this pair it would have {after.count(pair.digit)}. {consequences(on_paper, after)}"
  expect tab.texts(css(".preview .muted")) == [Text(said.trim())]
}

test "the screen shows a game as it stands on paper, and replays it as it stood" (
  opening: Opening,
  seats: FewSeats,
  rounds: FewRounds,
) with test_tabs {
  set_time_limit(2m)
  play(() => {
    var sitting = Sitting(opening, seats, rounds)
    tab = sitting.people[0].open_tab("/games/{sitting.id}")

    // A turn that's sat out passes with the step before it, so the replay isn't read there.
    var earlier = List<Paper>(), reports = List<Text>()
    while not sitting.on_paper.is_over() {
      before = copy sitting.on_paper.game
      earlier.push(before)
      if before.still_in.has(0) { expect_preview(tab, before, before.likely_pair()) }
      sitting.try_step()
      wait(2s)
      expect_board(tab, sitting.on_paper.game)
      expect_standings(tab, sitting.on_paper.game)
      if sitting.on_paper.game.claims.get(before.claims.size) is some(made) {
        reports.push(consequences(before, sitting.on_paper.game))
      }
    }

    expect tab.texts(css(".history small")) == reports.reversed()
    for stood in earlier {
      if stood.turns == sitting.on_paper.game.turns { continue }
      tab.type("Turns shown", "{stood.turns}")
      expect_board(tab, stood)
      expect tab.count(css(".trophy")) == 0
    }
  })
}

// `finished` has the sheets that came before the one that's shown.
fn expect_game_before(tab: BrowserTab, finished: [Paper]) {
  [.., sheet] = finished else {
    expect game_before(tab).is_empty()
    return
  }

  ending = sheet.claims.last().map(made => "ended with {named(made)}") else "had no pair"
  points = List.filled_by(sheet.totals.size, seat => "{who(seat)} {sheet.totals[seat]}")
  expect game_before(tab) == ["Game {finished.size} {ending}. Points: {points.join(", ")}."]
}

fn expect_match(tab: BrowserTab, on_paper: PaperSeries) {
  sums = on_paper.totals()
  rows = List.filled_by(sums.size, seat => {
    points =
      on_paper.games().map(sheet => "{sheet.totals[seat]}") + on_paper.blank.map(_ => Text("·"))
    "{who(seat)} {points.join(" ")} {sums[seat]}"
  })

  expect by_game(tab) == rows.join(" ") and totals(tab) == sums.map(sum => "{sum}")
  expect tab.is_visible("Game {on_paper.games().size} of {sums.size}")
  expect tab.texts(css(".standings .winner .name")) == on_paper.winners().map(who)
  expect (headline(tab) == "Your turn") == (on_paper.game.to_move() == 0)
}

test "the screen shows a match as it stands on paper, and replays each game as it ended" (
  opening: Opening,
  seats: FewSeats,
) with test_tabs {
  set_time_limit(5m)
  play(() => {
    var sitting = Sitting(opening, seats, if seats == 2 { 2 } else { 1 }, format: :whole_match)
    tab = sitting.people[0].open_tab("/games/{sitting.id}")
    while not sitting.on_paper.is_over() {
      sitting.try_step()
      wait(2s)
      expect_board(tab, sitting.on_paper.game)
      expect_match(tab, sitting.on_paper)
      expect_game_before(tab, sitting.on_paper.finished)
    }

    for index, sheet in sitting.on_paper.finished {
      tab.click("Replay game {index + 1}")
      expect_board(tab, sheet)
      expect_game_before(tab, sitting.on_paper.finished[..index])
    }
  })
}

fn expect_waiting(tab: BrowserTab, on_paper: Paper) {
  names = on_paper.waiting_for().map(who)
  expect places(tab)
    == List.filled_by(names.size, i => "{if i == 0 { "now" } else { "then" }} {names[i]}")
  expect lit_up(tab) == names[..min(1, names.size)]
  expect marked_resigned(tab)
    == List.filled_by(on_paper.totals.size, seat => not on_paper.still_in.has(seat))
}

// With two players, a resignation just ends the game.
type EnoughToPlayOn = Int where 3 <= it <= 4

test "whenever players resign, each step of each replay is as it stands on paper" (
  opening: Opening,
  seats: EnoughToPlayOn,
  format: Format,
) with test_tabs {
  set_time_limit(5m)
  play(() => {
    rounds = if format is :whole_match { 2 } else { 3 }
    var sitting = Sitting(opening, seats, rounds, format: format)
    blanks = [copy sitting.on_paper.game] + sitting.on_paper.blank
    while not sitting.on_paper.is_over() {
      if Sim.below(8) == 0 { sitting.try_resigning(Sim.below(seats)) } else { sitting.try_step() }
    }

    tab = sitting.people[0].open_tab("/games/{sitting.id}")
    sheets = sitting.on_paper.games()
    for index, sheet in sheets {
      if sheet.turns == 0 { continue }
      if format is :whole_match { tab.click("Replay game {index + 1}") }
      still_in = if index == 0 { blanks[0].still_in } else { sheets[index - 1].still_in }
      for turn, step in sheet.replayed_on(Paper { ..blanks[index], still_in }) {
        tab.type("Turns shown", "{turn}")
        expect tab.is_visible("Turn {turn} of {sheet.turns}")
        expect_board(tab, step)
        expect_waiting(tab, step)
      }
    }
  })
}
