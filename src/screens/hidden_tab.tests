// A player who's waiting looks at another tab, and has only this one's title to call them back.
import test_tabs
import server/scenarios { wait }
import ../helpers/people { joined }
import ../helpers/requests { beginning, begun, gathered, write_all }
import ../main { play }
import ../moves

with scenarios

test "a hidden tab's title says that it's your turn, while there's time to take it" with test_tabs {
  play(() => {
    people = [joined("ann"), joined("bo")]
    id = begun(people)
    tab = people[1].open_tab("/games/{id}")
    tab.hide()
    wait(5s)
    write_all(people, id, [32])
    wait(20s)
    expect tab.title() == "Your turn · Friday"
  })
}

test "on each screen, a hidden tab's title keeps up with every kind of change" with test_tabs {
  play(() => {
    people = ["ann", "bo", "cy"].map(name => joined(name))
    id = gathered(people)
    (player, address) = (copy people[each(0..3)], each("/", "/games/{id}"))
    (hidden, in_view) = (player.open_tab(address), player.open_tab(address))
    hidden.hide()
    for step in 0..5 {
      match step {
        0 => people[0].send(beginning(people[0], id))
        1 => write_all(people, id, [32])
        2 => {
          wait(2m)
          people[0].send(Server.moves.skip(id, 1))
        }
        3 => people[2].send(Server.moves.resign(id))
        else => people[1].send(Server.moves.resign(id))
      }

      wait(20s)
      expect hidden.title() == in_view.title()
    }
  })
}
