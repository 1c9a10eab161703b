// What a player can see at once on a phone. These measure the page, so they run in Chromium.
import test_tabs { BrowserTab, css }
import server/scenarios { TestClient, anonymous, becomes_true, wait }
import ../share/setup { Digit, Pace, Setup }
import ./helpers/board { headline, scores, totals }
import ./helpers/people { joined, with_widest_names }
import ./helpers/requests { begun, duel_of, gathered, write_all }
import ./helpers/samples { all_but_one_turn, friday, widest }
import ./main { play }

with scenarios, test_tabs

fn open_on_phone(person: TestClient, address: Str) -> BrowserTab {
  tab = person.open_tab("/rules")
  tab.resize(390, 800)
  tab.visit(address)
  tab
}

// The part of the window that's between the bars at its top and its foot.
fn clear_span(tab: BrowserTab) -> (F64, F64) {
  top_bar = tab.bounding_box(css(".shell > header"))
  (max(0.0, top_bar.y + top_bar.height), tab.bounding_box(css(".shell nav")).y)
}

fn is_in_view(tab: BrowserTab, selector: Str) -> Bool {
  (top, foot) = clear_span(tab)
  tab.bounding_boxes(css(selector)).all(box => {
    box.y >= top and box.y + box.height <= foot and box.x >= 0.0 and box.x + box.width <= 390.0
  })
}

const whole_turn = ".keys button, .preview, .preview *, #write, .composer .clock"

// Opens Ann's screen, when it's her turn after seven pairs.
fn after_seven_pairs() -> BrowserTab {
  people = [joined("ann"), joined("bo")]
  id = begun(people, Setup { ..friday, rounds: 6 })
  write_all(people, id, [32, 27, 13, 41, 24, 19, 55])
  open_on_phone(people[0], "/games/{id}")
}

test "a game opens with its scores in view" {
  set_time_limit(2m)
  play(() => {
    tab = after_seven_pairs()
    expect scores(tab) == ["1", "4"] and is_in_view(tab, ".score")
  })
}

test "Change settings opens at its top, fits the screen, and returns to the game's name" {
  set_time_limit(2m)
  play(() => {
    ann = joined("ann")
    tab = open_on_phone(ann, "/games/{gathered([ann], Setup { ..friday, title: "W".repeat(60) })}")
    tab.tap("Change settings")
    expect is_in_view(tab, "h1, [name=title]") and not tab.overflows_horizontally(css("html"))
    tab.tap("Save")
    expect is_in_view(tab, "h1, #change-settings")
  })
}

test "after two taps, the keys, the preview and Write it are in view together" {
  set_time_limit(2m)
  play(() => {
    tab = after_seven_pairs()
    for key in ["Count 3", "Digit 5"] { tab.tap(key) }
    expect tab.has_text(css(".preview"), "“The line has exactly three fives.” true")
    expect tab.has_text(css(".preview"), "With this pair it would have 3.")
    expect is_in_view(tab, whole_turn)
  })
}

test "the turn's time left is beside Write it, and counts down there" {
  set_time_limit(2m)
  play(() => {
    people = [joined("ann"), joined("bo")]
    (pace, expected) = each((Pace.brisk, "1:30 left"), (Pace.leisurely, "23 h 59 min left"))
    tab = open_on_phone(people[each(0, 1)], "/games/{begun(people, Setup { ..friday, pace })}")
    expect becomes_true(40s, () => tab.texts(css(".composer .clock")) == [Text(expected)])
    (clock, button) = (tab.bounding_box(css(".composer .clock")), tab.bounding_box("Write it"))
    expect (clock.y, clock.height) == (button.y, button.height) and not clock.overlaps(button)

    for width in [640, 641] {
      tab.resize(width, 800)
      expect tab.is_visible(css("header .clock")) and tab.is_visible(css(".composer .clock"))
    }
  })
}

type Edge = top | foot

// Scrolls until the target is only just in view, as far as the page allows.
fn scroll_to(tab: BrowserTab, target: Str, edge: Edge) {
  (box, (top, foot)) = (tab.bounding_box(target), clear_span(tab))
  distance = if edge is :top { box.y - top - 2.0 } else { box.y + box.height - foot + 2.0 }
  tab.scroll_by(css(".shell nav"), 0.0, distance)
}

// Whichever key is tapped last, and however little of the rest was in view by then.
fn expect_taps_to_show_turn(tab: BrowserTab, written: Int) {
  keys: List<Text> = ["Count {written / 10}", "Digit {written % 10}"]
  for (edge, order) in [
    (Edge.foot, copy keys),
    (Edge.top, keys.reversed()),
    (Edge.top, copy keys),
  ] {
    for key in order {
      scroll_to(tab, key, edge)
      tab.tap(key)
    }

    expect is_in_view(tab, whole_turn) and not tab.overflows_horizontally(css("html"))
  }
}

test "however long the line is, a phone shows the scores and then the whole turn" {
  set_time_limit(5m)
  play(() => {
    people = if each(false, true) { with_widest_names(6) } else { [joined("ann"), joined("bo")] }
    id = begun(people, widest)
    turn_count = each(0, people.size * 5, people.size * 10 - 1)
    write_all(people, id, all_but_one_turn[..turn_count])
    seat = duel_of(people[0], id).seat_to_move() else panic("a turn is left")
    tab = open_on_phone(people[seat], "/games/{id}")
    expect scores(tab).size == people.size and is_in_view(tab, ".standings li")
    expect_taps_to_show_turn(tab, 25)
    if turn_count == 59 {
      expect tab.texts(css(".preview"))[0].split_text("W".repeat(30)).list().size - 1 == 4
    }

    // Nothing that's kept in view stands in the way of the rest.
    for part in [".opening", ".tally", ".standings", ".sheet", ".history"] {
      scroll_to(tab, css(part), :top)
      expect is_in_view(tab, part)
        and not tab.bounding_box(css(part)).overlaps(tab.bounding_box(css(".composer")))
    }

    tab.tap("Write it")
    expect duel_of(people[0], id).turns.size == turn_count + 1
  })
}

test "on the last turn of the largest match, a phone shows the totals and then the whole turn" {
  set_time_limit(5m)
  play(() => {
    people = with_widest_names(6)
    id = begun(people, Setup { ..widest, format: :whole_match })
    for _ in 0..5 { write_all(people, id, all_but_one_turn + [25]) }
    write_all(people, id, all_but_one_turn)
    seat = duel_of(people[0], id).seat_to_move() else panic("a turn is left")
    tab = open_on_phone(people[seat], "/games/{id}")
    expect tab.is_visible("Game 6 of 6") and scores(tab).size == 6 and totals(tab).size == 6
    expect is_in_view(tab, ".standings, .standings *")
    expect_taps_to_show_turn(tab, 25)
    expect tab.is_visible(css(".composer .clock"))

    // The player to move has the second seat, and is "You" on their own screen.
    hosts = open_on_phone(people[0], "/games/{id}")
    for number in 1..=6 {
      expect hosts.texts(css(".standings .name"))[1] == "{"W".repeat(30)} (2)"
      expect hosts.texts(css(".standings .avatar"))[1] == "W2"
      expect not hosts.overflows_horizontally(css("html"))
      if number < 6 { hosts.click("Replay game {number}") }
    }
  })
}

test "a phone's replay of an earlier game keeps the way back in view, and clear of its controls" {
  set_time_limit(2m)
  play(() => {
    people = with_widest_names(6)
    id = begun(people, Setup { ..widest, rounds: 1, format: :whole_match })
    write_all(people, id, all_but_one_turn[..6])
    tab = open_on_phone(people[2], "/games/{id}")
    scroll_to(tab, "Replay game 1", :top)
    tab.tap("Replay game 1")
    replay = tab.bounding_box(css(".replay"))
    expect is_in_view(tab, ".replay")
      and not replay.overlaps(tab.bounding_box(css(".replay-notice")))

    write_all(people, id, [32])
    expect becomes_true(5s, () => tab.has_text(css(".replay-notice"), "It's your turn."))
    for part in [".standings", ".history"] {
      scroll_to(tab, css(part), :top)
      expect is_in_view(tab, ".replay-notice")
    }

    tab.tap("Back to game 2")
    expect is_in_view(tab, ".line")
  })
}

test "a match's next game opens on its scores too" {
  set_time_limit(2m)
  play(() => {
    people = with_widest_names(6)
    id = begun(people, Setup { ..widest, rounds: 1, format: :whole_match })
    write_all(people, id, all_but_one_turn[..5])
    tab = open_on_phone(people[5], "/games/{id}")
    expect_taps_to_show_turn(tab, 25)
    tab.tap("Write it")
    expect tab.is_visible("Game 2 of 6") and is_in_view(tab, ".standings")
  })
}

test "a practice game shows its scores, and the whole of each turn" {
  set_time_limit(5m)
  play(() => {
    tab = open_on_phone(anonymous(), "/practice")
    expect is_in_view(tab, ".standings li")

    // The computer never writes these, since they can't be true.
    for written in 1..=6 {
      expect becomes_true(5s, () => headline(tab) == "Your turn")
      expect_taps_to_show_turn(tab, written)
      tab.tap("Write it")
    }

    scroll_to(tab, "New line", :top)
    tab.tap("New line")
    expect is_in_view(tab, ".standings li")
  })
}

test "the scores are in view as a game begins, and under the longest headline once it's over" {
  set_time_limit(5m)
  play(() => {
    people = with_widest_names(6)
    id = gathered(people, Setup { ..widest, rounds: 1 })
    tab = open_on_phone(people[0], "/games/{id}")
    scroll_to(tab, "Begin the game", :top)
    tab.tap("Begin the game")
    expect scores(tab).size == 6 and is_in_view(tab, ".standings li")

    write_all(people, id, [1, 2, 3, 4, 5, 6])
    tab.visit("/games/{id}")
    expect headline(tab).ends_with(" tied") and is_in_view(tab, ".standings li")
  })
}

test "a pair that's planned stays in view as the line grows, unless its player has scrolled away" {
  set_time_limit(5m)
  play(() => {
    people = with_widest_names(6)
    id = begun(people, widest)
    first = each(0, 48)
    write_all(people, id, all_but_one_turn[..first])
    tab = open_on_phone(people[2], "/games/{id}")

    // This leaves no room to spare under "Write it".
    scroll_to(tab, "Digit 5", :foot)
    for key in ["Count 2", "Digit 5"] { tab.tap(key) }
    for written in all_but_one_turn[first..first + 10] {
      write_all(people, id, [written])
      wait(2s)
      expect tab.count(css(".claim")) == duel_of(people[0], id).turns.size
        and is_in_view(tab, whole_turn)
    }

    scroll_to(tab, css(".standings"), :top)
    write_all(people, id, [all_but_one_turn[first + 10]])
    wait(2s)
    expect tab.count(css(".claim")) == first + 11 and is_in_view(tab, ".standings")
  })
}

test "a double press on a key doesn't write the pair, although Write it scrolls under it" {
  set_time_limit(2m)
  play(() => {
    tab = after_seven_pairs()
    tab.tap("Count 3")
    tab.scroll_by(css(".shell nav"), 0.0, tab.bounding_box("Digit 5").y - 670.0)
    key = tab.bounding_box("Digit 5")
    tab.double_click("Digit 5")
    wait(2s)
    expect tab.bounding_box("Write it").overlaps(key) and tab.count(css(".claim")) == 7
  })
}

test "the replay stays under the finger, although the scores above it change" {
  set_time_limit(2m)
  play(() => {
    people = [joined("ann"), joined("bo", name: "W".repeat(19))]
    id = begun(people)
    write_all(people, id, [32, 27, 37, 52, 19, 23])
    tab = open_on_phone(people[0], "/games/{id}")
    replay = tab.bounding_box(css(".replay"))
    tab.tap("Previous turn")
    expect tab.count(css(".trophy")) == 0 and tab.bounding_box(css(".replay")) == replay
  })
}

test "on a wide screen, the scores are beside the line, and choosing a pair doesn't scroll" {
  set_time_limit(2m)
  play(() => {
    tab = after_seven_pairs()
    tab.resize(1280, 670)
    board = tab.bounding_box(css(".board"))
    expect tab.bounding_box(css(".standings")).x > board.x + board.width
    for key in ["Count 3", "Digit 5"] { tab.click(key) }
    expect tab.bounding_box(css(".board")) == board
    button = tab.bounding_box("Write it")
    expect button.y + button.height > 670.0
  })
}
