// That a seat's number shows wherever its name does. These measure the page, in Chromium.
import test_tabs { BrowserTab, css }
import server/scenarios
import ../share/setup { Setup }
import ./lobby { friday }
import ./main { play }
import ./moves { begun, write_all }
import ./player_names { called }

with scenarios, test_tabs

// Something that's cut off is still in the page's text, so this looks at each of these elements,
// and at each part of one, that has a number in its text.
fn expect_numbers_uncut(tab: BrowserTab, selector: Str) {
  for number in 1..=6 {
    numbered = css(":is({selector}), :is({selector}) *", showing: "({number})")
    if tab.count(numbered) > 0 { expect not tab.overflows_horizontally(numbered) }
  }
}

test "the claims and places of players with like names show their numbers" {
  set_time_limit(2m)
  play(() => {
    people = called(["Ann", "David", "David", "Christopher", "Christine"])
    id = begun(people)
    write_all(people, id, [32, 27, 17, 13, 12])
    tab = people[0].open_tab("/games/{id}")
    tab.resize(each(390, 1280), 800)
    guests: List<Text> = ["David (2)", "David (3)", "Christopher (4)", "Christine (5)"]
    expect tab.texts(css(".claim .caption")) == [Text("You")] + guests
    expect tab.texts(css(".slot .caption")) == guests + [Text("You")]
    expect_numbers_uncut(tab, ".tile")
  })
}

test "a long name's number shows in the tables of points, and on a long line" {
  set_time_limit(2m)
  play(() => {
    people = called(["Ann", "Maria Garcia Lopez", "Maria Garcia Lopez", "Mark", "Sam", "Samantha"])
    id = begun(people, Setup { ..friday, rounds: 10, format: :whole_match })
    write_all(people, id, [
      31, 69, 75, 15, 44, 97, 22, 85, 64, 18, 55, 90, 66, 12, 99, 74, 30, 21, 61, 45, 48, 36, 77,
      78,
    ])
    tab = people[0].open_tab("/games/{id}")
    tab.resize(each(390, 1280), 800)
    for name in ["Maria Garcia Lopez (2)", "Maria Garcia Lopez (3)"] {
      expect tab.count(css(".claim", showing: name)) == 4
      expect tab.count(css(".claim.exact", showing: name)) == 1
      expect tab.count(css("tbody tr", showing: name)) == 2
    }

    expect_numbers_uncut(tab, each("tbody tr", ".tile"))
  })
}
