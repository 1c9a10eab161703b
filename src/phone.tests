// These measure the page, so they need `stet test --browser`.
import test_tabs { BrowserTab, browser_only, css }
import server/scenarios { wait }
import ../share/setup { Setup }
import ./account { joined }
import ./board { choose }
import ./lobby { code_of, friday, gathered }
import ./main { play }
import ./moves { begun, write_all }

with scenarios

test "a game with a long name fits a phone" with test_tabs {
  browser_only()
  play(() => {
    people = [joined("ann"), joined("bo")]
    id = begun(people, Setup {
      ..friday,
      title: "Donaudampfschifffahrtsgesellschaftskapitänsrunde",
    })

    tab = people[0].open_tab("/games/{id}")
    tab.resize(360, 800)
    expect not tab.overflows_horizontally(css("html"))
  })
}

fn expect_to_fit(tab: BrowserTab, address: Str) {
  tab.visit(address)
  expect not tab.overflows_horizontally(css("html"))
}

test "every screen fits a phone, with the widest names that are allowed" with test_tabs {
  browser_only()
  set_time_limit(2m)
  play(() => {
    people = ["ann", "bo", "cy"].map(mailbox => joined(mailbox, name: "W".repeat(30)))
    widest = Setup { ..friday, title: "W".repeat(60), opening: [2, 7, 2, 0, 0, 0], rounds: 10 }
    (waiting, id) = (gathered(people, widest), begun(people, widest))
    write_all(people, id, [32, 19, 18])
    wait(3m)
    tab = people[2].open_tab("/")
    tab.resize(360, 800)
    for address in [
      "/",
      "/new",
      "/account",
      "/games/{waiting}",
      "/join/{code_of(people[0], waiting)}",
    ] {
      expect_to_fit(tab, address)
    }

    host = people[0].open_tab("/")
    host.resize(360, 800)
    expect_to_fit(host, "/games/{waiting}")
    host.click("Change settings")
    expect not host.overflows_horizontally(css("html"))

    expect_to_fit(tab, "/games/{id}")
    choose(tab, 29)
    expect not tab.overflows_horizontally(css("html"))
    for person in people[..2] { person.send(Server.moves.resign(id)) }
    for address in ["/", "/games/{id}"] { expect_to_fit(tab, address) }
  })
}
