// That a seat's number shows wherever its name does. These measure the page, in Chromium.
import test_tabs { BrowserTab, css }
import server/scenarios { move_clock }
import ../../share/setup { Setup }
import ../helpers/people { called }
import ../helpers/requests { beginning, begun, code_of, gathered, write_all }
import ../helpers/samples { friday }
import ../main { play }
import ../moves

with scenarios, test_tabs

// A number that's cut off is still in the page's text, so this measures each of these elements, and
// each part of one, that has a number in it. Nothing else here has brackets.
fn expect_numbers_uncut(tab: BrowserTab, selector: Str) {
  expect not tab.overflows_horizontally(css(":is({selector}), :is({selector}) *", showing: "("))
}

test "the claims and places of players with like names show their numbers" {
  set_time_limit(2m)
  play(() => {
    people = called(["Ann", "David", "David", "Christopher", "Christine"])
    id = begun(people)
    write_all(people, id, [32, 27, 17, 13, 12])
    tab = people[0].open_tab("/games/{id}")
    tab.resize(each(390, 1280), 800)
    guests: List<Text> = ["David (2)", "David (3)", "Christopher (4)", "Christine (5)"]
    expect tab.texts(css(".claim .caption")) == [Text("You")] + guests
    expect tab.texts(css(".slot .caption")) == guests + [Text("You")]
    expect_numbers_uncut(tab, ".tile")
  })
}

test "a long name's number shows in the tables of points, and on a long line" {
  set_time_limit(2m)
  play(() => {
    people = called(["Ann", "Maria Garcia Lopez", "Maria Garcia Lopez", "Mark", "Sam", "Samantha"])
    id = begun(people, Setup { ..friday, rounds: 10, format: :whole_match })
    write_all(people, id, [
      31, 69, 75, 15, 44, 97, 22, 85, 64, 18, 55, 90, 66, 12, 99, 74, 30, 21, 61, 45, 48, 36, 77,
      78,
    ])
    tab = people[0].open_tab("/games/{id}")
    tab.resize(each(390, 1280), 800)
    for number in ["(2)", "(3)"] {
      expect tab.count(css(".claim", showing: number)) == 4
      expect tab.count(css(".claim.exact", showing: number)) == 1
      expect tab.count(css("tbody tr", showing: number)) == 2
    }

    expect_numbers_uncut(tab, "tbody tr, .tile")
  })
}

// A table of points may scroll sideways, but its names have to be in the window to begin with.
fn expect_every_number_to_show(tab: BrowserTab, width: Int) {
  // In one column, a game's <aside> has no box of its own to measure.
  numbered = css("body *:not(:has(tr), tr, aside)", showing: "(")
  expect not tab.overflows_horizontally(numbered)
  expect tab.bounding_boxes(numbered).all(box => box.x >= 0.0 and box.x + box.width <= F64(width))
}

test "on every screen that names a player, nothing cuts their number off" {
  set_time_limit(5m)
  play(() => {
    name = each("W".repeat(30), "Maria Garcia Lopez de la Vega", "\u{5d3}".repeat(30))
    (width, height) = each((320, 640), (844, 390), (1280, 800))
    people = called(List.filled(6, name))
    id = gathered(people, Setup { ..friday, rounds: 1, format: :whole_match })
    tab = people[0].open_tab("/join/{code_of(people[0], id)}")
    tab.resize(width, height)
    expect_every_number_to_show(tab, width)

    tab.click("Go to your seat")
    tab.click(css(".seats li:nth-child(2) button"))
    expect_every_number_to_show(tab, width)

    // The second seat leads the second game, and runs out of time.
    people[0].send(beginning(people[0], id))
    write_all(people, id, [32, 27, 17, 13, 12, 44])
    move_clock(3m)
    for address in ["/", "/games/{id}"] {
      tab.visit(address)
      expect_every_number_to_show(tab, width)
    }

    expect tab.is_visible(css(".skip"))
    tab.click("Replay game 1")
    expect_every_number_to_show(tab, width)

    for loser in [0, 2, 3, 4, 5] { people[loser].send(Server.moves.resign(id)) }
    for address in ["/", "/games/{id}"] {
      tab.visit(address)
      expect_every_number_to_show(tab, width)
    }
  })
}
