// Plays on a game's screen, and reads back what it shows.
import test_tabs { BrowserTab, css }
import server/scenarios { becomes_true }

pub fn choose(tab: BrowserTab, written: Int) {
  tab.click("Count {written / 10}")
  tab.click("Digit {written % 10}")
}

pub fn write(tab: BrowserTab, written: Int) {
  expect becomes_true(5s, () => headline(tab) == "Your turn")
  choose(tab, written)
  tab.click("Write it")
}

pub fn headline(tab: BrowserTab) -> Text { tab.texts(css("h1")).join("") }

pub fn line_on(tab: BrowserTab) -> Text {
  tab.texts(css(".line .opening .digit, .line .claim .digit")).join("")
}

// The digits of each claim that has this color.
pub fn colored(tab: BrowserTab, standing: Str) -> List<Text> {
  tab.texts(css(".claim.{standing} .digits")).map(digits => digits.replace(" ", ""))
}

// The places that are waiting on the line, as in "now You".
pub fn places(tab: BrowserTab) -> List<Text> {
  if tab.count(css(".slot")) == 0 { return [] }
  names = tab.texts(css(".slot .caption"))
  List.filled_by(names.size, i => "{tab.texts(css(".slot .verdict"))[i]} {names[i]}")
}

pub fn scores(tab: BrowserTab) -> List<Text> { tab.texts(css(".score")) }

pub fn totals(tab: BrowserTab) -> List<Text> { tab.texts(css(".standings .total")) }

pub fn lit_up(tab: BrowserTab) -> List<Text> { tab.texts(css(".to-move .name")) }

pub fn marked_resigned(tab: BrowserTab) -> List<Bool> {
  tab.texts(css(".standings small")).map(note => note == "Resigned")
}

// The table of points by game, with a row for each player that ends in their total.
pub fn by_game(tab: BrowserTab) -> Text { tab.texts(css(".match-sheet tbody tr > *")).join(" ") }

// What "Moves" says of the game before, which has to be its last entry.
pub fn game_before(tab: BrowserTab) -> List<Text> {
  said = tab.texts(css(".history .game-before"))
  expect tab.texts(css(".history li")).ends_with(said)
  said
}
