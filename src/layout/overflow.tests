// That no screen is wider than a phone. These measure the page, so they need `stet test --browser`.
import test_tabs { BrowserTab, browser_only, css }
import server/scenarios { wait }
import ../../share/setup { Setup }
import ../helpers/board { choose }
import ../helpers/people { joined, with_widest_names }
import ../helpers/requests { begun, code_of, gathered, write_all }
import ../helpers/samples { friday, widest }
import ../main { play }
import ../moves

with scenarios

test "a game with a long name fits a phone" with test_tabs {
  browser_only()
  play(() => {
    people = [joined("ann"), joined("bo")]
    id = begun(people, Setup {
      ..friday,
      title: "Donaudampfschifffahrtsgesellschaftskapitänsrunde",
    })

    tab = people[0].open_tab("/games/{id}")
    tab.resize(360, 800)
    expect not tab.overflows_horizontally(css("html"))
  })
}

fn expect_to_fit(tab: BrowserTab, address: Str) {
  tab.visit(address)
  expect not tab.overflows_horizontally(css("html"))
}

test "every screen fits a phone, with the widest names that are allowed" with test_tabs {
  browser_only()
  set_time_limit(2m)
  play(() => {
    (people, chosen) = (with_widest_names(3), Setup { ..widest, opening: [2, 7, 2, 0, 0, 0] })
    (waiting, id) = (gathered(people, chosen), begun(people, chosen))
    write_all(people, id, [32, 19, 18])
    wait(3m)
    tab = people[2].open_tab("/")
    tab.resize(360, 800)
    for address in [
      "/",
      "/new",
      "/account",
      "/games/{waiting}",
      "/join/{code_of(people[0], waiting)}",
    ] {
      expect_to_fit(tab, address)
    }

    host = people[0].open_tab("/")
    host.resize(360, 800)
    expect_to_fit(host, "/games/{waiting}")
    host.click("Change settings")
    expect not host.overflows_horizontally(css("html"))

    expect_to_fit(tab, "/games/{id}")
    choose(tab, 29)
    expect not tab.overflows_horizontally(css("html"))
    for person in people[..2] { person.send(Server.moves.resign(id)) }
    for address in ["/", "/games/{id}"] { expect_to_fit(tab, address) }
  })
}
