// Scenes that read back what the game's screen shows. Every line here begins 2 7 2.
import test_tabs { BrowserTab, css }
import server/scenarios { becomes_true }
import ./account { joined }
import ./lobby { gathered }
import ./main { play }
import ./moves { begun, write_all }

with scenarios

// The digits of each claim that has this color.
pub fn colored(tab: BrowserTab, standing: Str) -> List<Text> {
  tab.texts(css(".claim.{standing} .digits")).map(digits => digits.replace(" ", ""))
}

pub fn headline(tab: BrowserTab) -> Text { tab.texts(css("h1")).join("") }
pub fn scores(tab: BrowserTab) -> List<Text> { tab.texts(css(".score")) }

test "the host begins once a friend has come, and both see the line" with test_tabs {
  play(() => {
    (ann, bo) = (joined("ann"), joined("bo"))
    expect ann.open_tab("/games/{gathered([copy ann])}").is_disabled("Begin the game")
    id = gathered([copy ann, copy bo])
    (host, guest) = (ann.open_tab("/games/{id}"), bo.open_tab("/games/{id}"))
    host.click("Begin the game")
    expect headline(host) == "Your turn" and host.title() == "Your turn · Friday"
    expect becomes_true(5s, () => headline(guest) == "ann's turn")
    expect guest.texts(css(".slot .caption")) == ["ann", "You"]
    expect guest.is_visible("Friday · Round 1 of 3") and scores(guest) == ["0", "0"]
  })
}

test "claims change color as the line grows, and score after each round" with test_tabs {
  play(() => {
    people = [joined("ann"), joined("bo")]
    id = begun(people)
    tab = people[0].open_tab("/games/{id}")
    write_all(people, id, [32])
    expect becomes_true(5s, () => colored(tab, "exact") == ["32"]) and scores(tab) == ["0", "0"]

    write_all(people, id, [27])
    expect becomes_true(5s, () => colored(tab, "exact") == ["27"])
    expect colored(tab, "over") == ["32"] and scores(tab) == ["0", "1"]

    write_all(people, id, [37, 52, 69])
    expect becomes_true(5s, () => colored(tab, "short") == ["69"])
    expect tab.texts(css(".claim .verdict")) == ["2 over", "1 over", "true", "true", "5 short"]
    expect tab.texts(css(".claim .caption")) == ["You", "bo", "bo", "You", "You"]
    expect tab.texts(css(".tally span")).join(" ") == "×0 ×0 ×5 ×2 ×0 ×1 ×1 ×3 ×0 ×1"
    expect scores(tab) == ["1", "2"] and tab.is_visible("Friday · Round 3 of 3")

    write_all(people, id, [23])
    expect becomes_true(5s, () => headline(tab) == "bo won") and scores(tab) == ["1", "3"]
    expect tab.texts(css(".standings small")) == ["0 true claims", "1 true claim"]
    expect tab.count(css(".slot")) == 0 and tab.name_of(css(".trophy")) == "bo won"
  })
}

test "pressing a claim lights up every digit that it counts" with test_tabs {
  play(() => {
    people = [joined("ann"), joined("bo")]
    id = begun(people)
    write_all(people, id, [32, 27])
    tab = people[0].open_tab("/games/{id}")
    tab.click("3 2 by You: 1 over")
    expect tab.texts(css(".lit")) == ["2", "2", "2", "2"]
    tab.click("The digit 7 appears 2 times")
    expect tab.texts(css(".lit")) == ["7", "7"]
  })
}
