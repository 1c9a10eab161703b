// Scenes of a game against the computer.
import test_tabs { css, open_tab }
import server/scenarios { becomes_true }
import ../helpers/board { choose, colored, headline, line_on, write }
import ../helpers/people { joined }
import ../main { play }

test "a visitor plays a whole game against the computer" with scenarios, test_tabs {
  play(() => {
    tab = open_tab("/practice")
    tab.click(each("Gentle", "Sharp"))

    // The computer never writes these, since they can't be true.
    for written in 1..=6 {
      expect becomes_true(5s, () => headline(tab) == "Your turn")
      choose(tab, written)
      tab.click("Write it")
    }

    expect headline(tab) == "Quine won" and tab.count(css(".claim")) == 12

    // The new line isn't held at the turn where the last one's replay was left.
    tab.type("Turns shown", "0")
    tab.click("New line")
    expect headline(tab) == "Your turn" and colored(tab, "over").is_empty()
    choose(tab, 1)
    tab.click("Write it")
    expect colored(tab, "over").first() == "01"
  })
}

test "Enter after a pair that's taken doesn't throw the game away" with scenarios, test_tabs {
  play(() => {
    tab = open_tab("/practice")
    choose(tab, 1)
    tab.click("Write it")
    expect becomes_true(5s, () => tab.count(css(".claim")) == 3)
    tab.focus("New line")
    for key in ["0", "1", "enter"] { tab.press(key) }
    expect tab.count(css(".claim")) == 3
  })
}

test "a practice game outlasts a look at the rules, and isn't one of your games"
    with scenarios, test_tabs {
  play(() => {
    tab = joined("ann").open_tab("/practice")
    tab.click("Sharp")
    write(tab, 32)
    expect becomes_true(5s, () => tab.count(css(".claim")) == 3)
    as_left = line_on(tab)
    tab.click("How to play")
    tab.click("Practice")
    expect line_on(tab) == as_left and headline(tab) == "Your turn"
    expect tab.texts(css(".segmented [aria-pressed=true]")) == ["Sharp"]
    tab.click("Games")
    expect tab.is_visible("You have no games yet.")
  })
}
