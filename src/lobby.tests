import test_tabs { css }
import server/scenarios
import ./account { joined }
import ./main { play }
import ./games

with scenarios

pub const friday = Setup { title: "Friday", opening: [2, 7, 2], rounds: 3, pace: :brisk }

test "a host chooses the opening digits, and is told if they won't do" with test_tabs {
  play(() => {
    ann = joined("ann")
    tab = ann.open_tab("/")
    tab.click("New game")
    tab.type("Name of the game", "Friday")
    tab.type("Opening digits", "2x")
    tab.click("Create the game")
    expect tab.is_visible("Begin the line with 1 to 6 digits.")

    tab.type("Opening digits", "2 7 2")
    tab.type("Rounds", "3")
    tab.type("Time for a turn", "Two minutes")
    tab.click("Create the game")
    [game] = ann.send(Server.games.mine()) else panic("one game was made")
    expect game.setup == friday and tab.address() == "/games/{game.id}"
    expect tab.texts(css(".opening .digit")) == ["2", "7", "2"]
    expect tab.texts(css(".seats .name")) == ["ann"]
  })
}

test "nobody hosts more than ten games that are waiting" {
  play(() => {
    ann = joined("ann")
    for _ in 0..10 { _ = ann.send(Server.lobby.host(friday)) }
    expect ann.send(Server.lobby.host(friday)) fails e and e.message.contains("10 games waiting")
    _ = joined("bo").send(Server.lobby.host(friday))
  })
}
