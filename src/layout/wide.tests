// What a player can see at once in a window that's wider than a phone. These run in Chromium.
import test_tabs { css }
import server/scenarios { TestClient, becomes_true }
import ../../share/setup { Setup }
import ../helpers/board { choose, headline, write }
import ../helpers/people { called, with_widest_names }
import ../helpers/requests { beginning, begun, gathered, write_all }
import ../helpers/samples { all_but_one_turn, widest }
import ../helpers/screen { Screen, after_seven_pairs }
import ../main { play }

with scenarios, test_tabs

fn six_players() -> List<TestClient> { called(["Ann", "Bo", "Cy", "Di", "Ed", "Flo"]) }

test "a host who scrolled down to begin the game sees that it's their turn" {
  set_time_limit(2m)
  play(() => {
    people = six_players()
    screen = Screen(people[0], "/games/{gathered(people)}", (1280, 800))
    screen.scroll_by(2000.0)
    screen.tab.click("Begin the game")
    expect headline(screen.tab) == "Your turn" and screen.shows(css("h1"))
  })
}

test "the time left is in view with Write it, on a laptop and on a phone that's on its side" {
  set_time_limit(2m)
  play(() => {
    people = six_players()
    screen = Screen(people[0], "/games/{begun(people)}", each((1280, 800), (844, 390)))
    choose(screen.tab, 32)
    screen.scroll_to("Write it", :foot)
    expect screen.tab.is_visible(css(".composer .clock"))
    expect screen.shows("Write it") and screen.shows(css(".composer .clock"))

    screen.tab.visit("/practice")
    expect screen.tab.is_visible("Write it") and screen.tab.count(css(".clock")) == 0
  })
}

// The narrowest, a phone on its side, the first with two columns, and a low monitor.
fn each_size() -> (Int, Int) { each((641, 500), (844, 390), (897, 600), (1920, 500)) }

test "however a game opens, and wherever the page was scrolled to, its headline is in view" {
  set_time_limit(5m)
  play(() => {
    (people, size) = (with_widest_names(6), each_size())
    id = gathered(people, Setup { ..widest, rounds: 1, format: :whole_match })
    screen = Screen(people[5], "/games/{id}", size)
    screen.scroll_by(2000.0)
    people[0].send(beginning(people[0], id))
    expect becomes_true(5s, () => screen.tab.is_visible("Game 1 of 6")) and screen.shows(css("h1"))

    // The second game opens on this player's own pair, and the third on a rival's.
    write_all(people, id, all_but_one_turn[..5])
    screen.scroll_to("Write it", :foot)
    write(screen.tab, 25)
    expect screen.tab.is_visible("Game 2 of 6") and screen.shows(css("h1"))

    screen.scroll_by(2000.0)
    write_all(people, id, all_but_one_turn[..6])
    expect becomes_true(5s, () => screen.tab.is_visible("Game 3 of 6")) and screen.shows(css("h1"))

    // Someone who's replaying an earlier game is left where they are.
    screen.tab.click("Replay game 1")
    replay = screen.tab.bounding_box(css(".replay"))
    write_all(people, id, all_but_one_turn[..6])
    expect becomes_true(5s, () => screen.tab.is_visible("Back to game 4"))
    expect screen.tab.bounding_box(css(".replay")) == replay
  })
}

test "at any size, the time left is beside Write it, with the longest preview and clock" {
  set_time_limit(5m)
  play(() => {
    people = with_widest_names(6)
    id = begun(people, Setup { ..widest, pace: :leisurely })
    write_all(people, id, all_but_one_turn)
    screen = Screen(people[0], "/games/{id}", each_size())
    choose(screen.tab, 25)
    screen.scroll_to("Write it", :foot)
    expect screen.tab.is_visible(css(".composer .clock"))
    expect screen.shows("Write it") and screen.shows(css(".composer .clock"))
    clock = screen.tab.bounding_box(css(".composer .clock"))
    button = screen.tab.bounding_box("Write it")
    expect (clock.y, clock.height) == (button.y, button.height) and not clock.overlaps(button)
    expect not screen.tab.overflows_horizontally(css("html, .composer, .composer .clock"))
  })
}

test "on a wide screen, the scores are beside the line, and choosing a pair doesn't scroll" {
  set_time_limit(2m)
  play(() => {
    tab = after_seven_pairs().tab
    tab.resize(1280, 670)
    board = tab.bounding_box(css(".board"))
    expect tab.bounding_box(css(".standings")).x > board.x + board.width
    for key in ["Count 3", "Digit 5"] { tab.click(key) }
    expect tab.bounding_box(css(".board")) == board
    button = tab.bounding_box("Write it")
    expect button.y + button.height > 670.0
  })
}
