// What a player can see at once on a phone. These measure the page, so they run in Chromium.
import test_tabs { css }
import server/scenarios { anonymous, becomes_true, wait }
import ../../share/setup { Pace, Setup }
import ../helpers/board { headline, scores, totals }
import ../helpers/people { joined, with_widest_names }
import ../helpers/requests { begun, duel_of, gathered, write_all }
import ../helpers/samples { all_but_one_turn, friday, widest }
import ../helpers/screen { Edge, Screen, after_seven_pairs, phone }
import ../main { play }

with scenarios, test_tabs

fn whole_turn() -> Text {
  css(".keys button, .preview, .preview *, #write, .composer .clock")
}

test "a game opens with its scores in view" {
  set_time_limit(2m)
  play(() => {
    screen = after_seven_pairs()
    expect scores(screen.tab) == ["1", "4"] and screen.shows(css(".score"))
  })
}

test "Change settings opens at its top, fits the screen, and returns to the game's name" {
  set_time_limit(2m)
  play(() => {
    ann = joined("ann")
    screen =
      Screen(ann, "/games/{gathered([ann], Setup { ..friday, title: "W".repeat(60) })}", phone)
    screen.tab.tap("Change settings")
    expect screen.shows(css("h1, [name=title]"))
      and not screen.tab.overflows_horizontally(css("html"))
    screen.tab.tap("Save")
    expect screen.shows(css("h1, #change-settings"))
  })
}

test "after two taps, the keys, the preview and Write it are in view together" {
  set_time_limit(2m)
  play(() => {
    screen = after_seven_pairs()
    for key in ["Count 3", "Digit 5"] { screen.tab.tap(key) }
    expect screen.tab.has_text(css(".preview"), "“The line has exactly three fives.” true")
    expect screen.tab.has_text(css(".preview"), "With this pair it would have 3.")
    expect screen.shows(whole_turn())
  })
}

test "the turn's time left is beside Write it, and counts down there" {
  set_time_limit(2m)
  play(() => {
    people = [joined("ann"), joined("bo")]
    (pace, expected) = each((Pace.brisk, "1:30 left"), (Pace.leisurely, "23 h 59 min left"))
    tab = Screen(people[each(0, 1)], "/games/{begun(people, Setup { ..friday, pace })}", phone).tab
    expect becomes_true(40s, () => tab.texts(css(".composer .clock")) == [Text(expected)])
    (clock, button) = (tab.bounding_box(css(".composer .clock")), tab.bounding_box("Write it"))
    expect (clock.y, clock.height) == (button.y, button.height) and not clock.overlaps(button)

    for width in [640, 641] {
      tab.resize(width, 800)
      expect tab.is_visible(css("header .clock")) and tab.is_visible(css(".composer .clock"))
    }
  })
}

// Whichever key is tapped last, and however little of the rest was in view by then.
fn expect_taps_to_show_turn(screen: Screen, written: Int) {
  keys: List<Text> = ["Count {written / 10}", "Digit {written % 10}"]
  for (edge, order) in [
    (Edge.foot, copy keys),
    (Edge.top, keys.reversed()),
    (Edge.top, copy keys),
  ] {
    for key in order {
      screen.scroll_to(key, edge)
      screen.tab.tap(key)
    }

    expect screen.shows(whole_turn()) and not screen.tab.overflows_horizontally(css("html"))
  }
}

test "however long the line is, a phone shows the scores and then the whole turn" {
  set_time_limit(5m)
  play(() => {
    people = if each(false, true) { with_widest_names(6) } else { [joined("ann"), joined("bo")] }
    id = begun(people, widest)
    turn_count = each(0, people.size * 5, people.size * 10 - 1)
    write_all(people, id, all_but_one_turn[..turn_count])
    seat = duel_of(people[0], id).seat_to_move() else panic("a turn is left")
    screen = Screen(people[seat], "/games/{id}", phone)
    expect scores(screen.tab).size == people.size and screen.shows(css(".standings li"))
    expect_taps_to_show_turn(screen, 25)
    if turn_count == 59 {
      expect screen.tab.texts(css(".preview"))[0].split_text("W".repeat(30)).list().size - 1 == 4
    }

    // Nothing that's kept in view stands in the way of the rest.
    for part in [".opening", ".tally", ".standings", ".sheet", ".history"] {
      screen.scroll_to(css(part), :top)
      expect screen.shows(css(part))
        and not screen.tab.bounding_box(css(part))
          .overlaps(screen.tab.bounding_box(css(".composer")))
    }

    screen.tab.tap("Write it")
    expect duel_of(people[0], id).turns.size == turn_count + 1
  })
}

test "on the last turn of the largest match, a phone shows the totals and then the whole turn" {
  set_time_limit(5m)
  play(() => {
    people = with_widest_names(6)
    id = begun(people, Setup { ..widest, format: :whole_match })
    for _ in 0..5 { write_all(people, id, all_but_one_turn + [25]) }
    write_all(people, id, all_but_one_turn)
    seat = duel_of(people[0], id).seat_to_move() else panic("a turn is left")
    screen = Screen(people[seat], "/games/{id}", phone)
    expect screen.tab.is_visible("Game 6 of 6")
      and scores(screen.tab).size == 6
      and totals(screen.tab).size == 6
    expect screen.shows(css(".standings, .standings *"))
    expect_taps_to_show_turn(screen, 25)
    expect screen.tab.is_visible(css(".composer .clock"))

    // The player to move has the second seat, and is "You" on their own screen.
    hosts = Screen(people[0], "/games/{id}", phone).tab
    for number in 1..=6 {
      expect hosts.texts(css(".standings .name"))[1] == "{"W".repeat(30)} (2)"
      expect hosts.texts(css(".standings .avatar"))[1] == "W2"
      expect not hosts.overflows_horizontally(css("html"))
      if number < 6 { hosts.click("Replay game {number}") }
    }
  })
}

test "a phone's replay of an earlier game keeps the way back in view, and clear of its controls" {
  set_time_limit(2m)
  play(() => {
    people = with_widest_names(6)
    id = begun(people, Setup { ..widest, rounds: 1, format: :whole_match })
    write_all(people, id, all_but_one_turn[..6])
    screen = Screen(people[2], "/games/{id}", phone)
    screen.scroll_to("Replay game 1", :top)
    screen.tab.tap("Replay game 1")
    replay = screen.tab.bounding_box(css(".replay"))
    expect screen.shows(css(".replay"))
      and not replay.overlaps(screen.tab.bounding_box(css(".replay-notice")))

    write_all(people, id, [32])
    expect becomes_true(5s, () => screen.tab.has_text(css(".replay-notice"), "It's your turn."))
    for part in [".standings", ".history"] {
      screen.scroll_to(css(part), :top)
      expect screen.shows(css(".replay-notice"))
    }

    screen.tab.tap("Back to game 2")
    expect screen.shows(css(".line"))
  })
}

test "a match's next game opens on its scores too" {
  set_time_limit(2m)
  play(() => {
    people = with_widest_names(6)
    id = begun(people, Setup { ..widest, rounds: 1, format: :whole_match })
    write_all(people, id, all_but_one_turn[..5])
    screen = Screen(people[5], "/games/{id}", phone)
    expect_taps_to_show_turn(screen, 25)
    screen.tab.tap("Write it")
    expect screen.tab.is_visible("Game 2 of 6") and screen.shows(css(".standings"))
  })
}

test "a practice game shows its scores, and the whole of each turn" {
  set_time_limit(5m)
  play(() => {
    screen = Screen(anonymous(), "/practice", phone)
    expect screen.shows(css(".standings li"))

    // The computer never writes these, since they can't be true.
    for written in 1..=6 {
      expect becomes_true(5s, () => headline(screen.tab) == "Your turn")
      expect_taps_to_show_turn(screen, written)
      screen.tab.tap("Write it")
    }

    screen.scroll_to("New line", :top)
    screen.tab.tap("New line")
    expect screen.shows(css(".standings li"))
  })
}

test "the scores are in view as a game begins, and under the longest headline once it's over" {
  set_time_limit(5m)
  play(() => {
    people = with_widest_names(6)
    id = gathered(people, Setup { ..widest, rounds: 1 })
    screen = Screen(people[0], "/games/{id}", phone)
    screen.scroll_to("Begin the game", :top)
    screen.tab.tap("Begin the game")
    expect scores(screen.tab).size == 6 and screen.shows(css(".standings li"))

    write_all(people, id, [1, 2, 3, 4, 5, 6])
    screen.tab.visit("/games/{id}")
    expect headline(screen.tab).ends_with(" tied") and screen.shows(css(".standings li"))
  })
}

test "a pair that's planned stays in view as the line grows, unless its player has scrolled away" {
  set_time_limit(5m)
  play(() => {
    people = with_widest_names(6)
    id = begun(people, widest)
    first = each(0, 48)
    write_all(people, id, all_but_one_turn[..first])
    screen = Screen(people[2], "/games/{id}", phone)

    // This leaves no room to spare under "Write it".
    screen.scroll_to("Digit 5", :foot)
    for key in ["Count 2", "Digit 5"] { screen.tab.tap(key) }
    for written in all_but_one_turn[first..first + 10] {
      write_all(people, id, [written])
      wait(2s)
      expect screen.tab.count(css(".claim")) == duel_of(people[0], id).turns.size
        and screen.shows(whole_turn())
    }

    screen.scroll_to(css(".standings"), :top)
    write_all(people, id, [all_but_one_turn[first + 10]])
    wait(2s)
    expect screen.tab.count(css(".claim")) == first + 11 and screen.shows(css(".standings"))
  })
}

test "a double press on a key doesn't write the pair, although Write it scrolls under it" {
  set_time_limit(2m)
  play(() => {
    screen = after_seven_pairs()
    screen.tab.tap("Count 3")
    screen.scroll_by(screen.tab.bounding_box("Digit 5").y - 670.0)
    key = screen.tab.bounding_box("Digit 5")
    screen.tab.double_click("Digit 5")
    wait(2s)
    expect screen.tab.bounding_box("Write it").overlaps(key)
      and screen.tab.count(css(".claim")) == 7
  })
}

test "the replay stays under the finger, although the scores above it change" {
  set_time_limit(2m)
  play(() => {
    people = [joined("ann"), joined("bo", name: "W".repeat(19))]
    id = begun(people)
    write_all(people, id, [32, 27, 37, 52, 19, 23])
    tab = Screen(people[0], "/games/{id}", phone).tab
    replay = tab.bounding_box(css(".replay"))
    tab.tap("Previous turn")
    expect tab.count(css(".trophy")) == 0 and tab.bounding_box(css(".replay")) == replay
  })
}
