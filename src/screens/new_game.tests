// Scenes of "New game", and of the first game that README.md walks through.
import test_tabs { css, open_tab }
import server/scenarios { becomes_true }
import ../games
import ../helpers/board { headline, line_on, scores, write }
import ../helpers/people { join_by_form, joined }
import ../helpers/samples { friday }
import ../main { play }

with scenarios, test_tabs

test "two newcomers create accounts, and play the README's game to its result" {
  play(() => {
    ann = open_tab("/")
    join_by_form(ann, "Ann")
    ann.click("New game")
    ann.type("Opening digits", "2 7 2")
    ann.type("Rounds", "1")
    ann.click("Create the game")
    ann.click("Copy link")

    link = ann.copied() else panic("she has copied it")
    bo = open_tab(
      "/join/{link.cut_last('/').1 else panic("it ends in the code")}",
      browser: "other",
    )
    join_by_form(bo, "Bo")
    bo.click("Take a seat")
    expect becomes_true(5s, () => ann.is_visible("Remove Bo"))
    ann.click("Begin the game")
    write(ann, 32)
    write(bo, 27)
    expect becomes_true(5s, () => headline(ann) == "Bo won") and scores(ann) == ["0", "1"]
    expect line_on(ann) == "2723227" and ann.texts(css(".claim .verdict")) == ["1 over", "true"]
  })
}

fn is_drawn(digits: Str) -> Bool { digits.size == 4 and digits.chars.all(it => it is '1'..='9') }

test "New game starts with the usual settings and some digits, and Cancel creates nothing" {
  play(() => {
    tab = joined("Ann").open_tab("/")
    tab.click("New game")
    expect tab.value("Name of the game") == "Ann's line" and tab.is_checked("One game")
    expect (tab.value("Rounds"), tab.value("Time for a turn")) == ("6", "leisurely")
    expect is_drawn(tab.value("Opening digits"))

    tab.type("Opening digits", "0")
    expect tab.value("Opening digits") == "0"
    for _ in 0..20 {
      tab.click("Shuffle")
      expect is_drawn(tab.value("Opening digits"))
    }

    tab.click("Cancel")
    expect tab.is_visible("You have no games yet.")
  })
}

test "a host chooses the opening digits, and is told if they won't do" {
  play(() => {
    ann = joined("ann")
    tab = ann.open_tab("/")
    tab.click("New game")
    tab.type("Name of the game", "Friday")
    tab.type("Opening digits", "2x")
    tab.click("Create the game")
    expect tab.is_visible("Begin the line with 1 to 6 digits.")

    tab.type("Opening digits", "2 7 2")
    tab.type("Rounds", "3")
    tab.type("Time for a turn", "Two minutes")
    tab.click("Create the game")
    [game_view] = ann.send(Server.games.mine()) else panic("one game was made")
    expect game_view.setup == friday and tab.address() == "/games/{game_view.id}"
    expect tab.texts(css(".opening .digit")) == ["2", "7", "2"]
    expect tab.texts(css(".seats .name")) == ["ann"] and tab.is_visible(game_view.code)
  })
}

test "a host chooses one game or a match, and the room and the invitation say which" {
  play(() => {
    (ann, label) = (joined("ann"), each("One game", "A match"))
    tab = ann.open_tab("/new")
    expect tab.is_checked("One game") and not tab.is_checked("A match")
    tab.click(label)
    tab.click("Create the game")
    [game_view] = ann.send(Server.games.mine()) else panic("one game was made")
    expect (game_view.setup.format is :whole_match) == (label == "A match")
    for screen in [copy tab, joined("bo").open_tab("/join/{game_view.code}")] {
      expect screen.texts(css(".format .badge")) == [Text(label)]
    }
  })
}
