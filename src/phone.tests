// These measure the page, so they need `stet test --browser`.
import test_tabs { browser_only, css }
import server/scenarios { wait }
import ../share/setup { Setup }
import ./account { joined }
import ./lobby { friday }
import ./main { play }
import ./moves { begun }

with scenarios

test "a game with a long name fits a phone" with test_tabs {
  browser_only()
  play(() => {
    people = [joined("ann"), joined("bo")]
    id = begun(people, Setup {
      ..friday,
      title: "Donaudampfschifffahrtsgesellschaftskapitänsrunde",
    })

    tab = people[0].open_tab("/games/{id}")
    tab.resize(360, 800)
    expect not tab.overflows_horizontally(css("html"))
  })
}
