// A player who's waiting looks at another tab, and has only this one's title to call them back.
import test_tabs
import server/scenarios { wait }
import ./account { joined }
import ./main { play }
import ./moves { begun, write_all }

with scenarios

test "a hidden tab's title says that it's your turn, while there's time to take it" with test_tabs {
  play(() => {
    people = [joined("ann"), joined("bo")]
    id = begun(people)
    tab = people[1].open_tab("/games/{id}")
    tab.hide()
    wait(5s)
    write_all(people, id, [32])
    wait(20s)
    expect tab.title() == "Your turn · Friday"
  })
}
