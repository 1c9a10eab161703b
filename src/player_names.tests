import test_tabs { css }
import server/scenarios { TestClient }
import ./account { joined }
import ./lobby { gathered }
import ./main { play }
import ./moves { begun }
import ./games

with scenarios

fn called(names: [Text]) -> List<TestClient> {
  List.filled_by(names.size, seat => joined("p{seat}", name: names[seat]))
}

// A phone's keyboard puts a space after a name that it completes.
test "names that only look the same are told apart too" with test_tabs {
  play(() => {
    people = called(["ann", "sam", "sam ", "You ", "sam (2)"])
    tab = people[0].open_tab("/games/{begun(people)}")
    expect tab.texts(css(".standings .name"))
      == ["You", "sam (2)", "sam (3)", "You (4)", "sam (2) (5)"]
  })
}

test "a host can tell which of two namesakes they're removing" with test_tabs {
  play(() => {
    people = called(["ann", "sam", "sam"])
    tab = people[0].open_tab("/games/{gathered(people)}")
    expect tab.texts(css(".seats .name")) == ["ann", "sam (2)", "sam (3)"]
    tab.click("Remove sam (3)")
    tab.click("Remove them")
    expect people[1].send(Server.games.mine()).size == 1
    expect people[2].send(Server.games.mine()).is_empty()
  })
}
