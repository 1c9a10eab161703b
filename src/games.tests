import test_tabs { css, open_tab }
import server/scenarios { anonymous, wait }
import ./helpers/people { join_by_form, joined }
import ./helpers/requests { beginning, begun, gathered, write_all }
import ./helpers/samples { friday, match_with }
import ./main { play }
import ./moves

test "a newcomer has no games, and a sign-out clears every tab" with scenarios, test_tabs {
  play(() => {
    tab = open_tab("/")
    join_by_form(tab, "ann")
    expect tab.is_visible("You have no games yet.")
    open_tab("/").click("Sign out")
    expect tab.is_visible("Sign in") and not tab.is_visible("Your games")
    expect anonymous().send(Server.games.mine()) fails e and e.kind is :signed_out
  })
}

fn named(title: Str, rounds: Int = 3) -> Setup { Setup { ..friday, title, rounds } }

test "the games in which it's your turn come first" with scenarios, test_tabs {
  play(() => {
    people = [joined("ann"), joined("bo")]
    write_all(people, begun(people, named("Mine")), [32, 27, 37])
    write_all(people, begun(people, named("Theirs")), [32])
    _ = gathered(people, named("Waiting"))
    _ = gathered([copy people[1]], named("Without Ann"))

    tab = people[0].open_tab("/")
    expect tab.title() == "(1) Your turn"
    expect tab.texts(css(".game-card h2")) == ["Mine", "Waiting", "Theirs"]
    expect tab.texts(css(".game-card .badge")) == ["Your turn", "Waiting for players", "bo's turn"]
    expect tab.texts(css(".progress"))
      == ["Round 2 of 3 · You 0, bo 1", "You and bo", "Round 1 of 3 · You 0, bo 0"]
    expect tab.texts(css(".small-line .tone-exact")) == ["37", "32"]
  })
}

test "finished games are listed with their results, the latest first" with scenarios, test_tabs {
  play(() => {
    people = [joined("ann"), joined("bo")]
    long_game = begun(people, named("Long"))
    write_all(people, begun(people, named("Won", 1)), [32, 88])
    wait(1m)
    write_all(people, begun(people, named("Tied", 1)), [32, 19])
    wait(1m)
    people[0].send(Server.moves.resign(begun(people, named("Quit"))))
    wait(1m)
    write_all(people, long_game, [32, 27, 37, 52, 19, 23])
    _ = begun(people, named("Unfinished"))

    tab = people[0].open_tab("/")
    expect tab.texts(css(".game-card h2")) == ["Unfinished"]
    expect tab.texts(css(".stats dd")) == ["4", "2", "2"]
    expect tab.texts(css("tbody .row-link")) == ["Long", "Quit", "Tied", "Won"]
    expect tab.texts(css("tbody .badge")) == ["Lost", "Resigned", "Shared win", "Won"]
    expect tab.texts(css("tbody tr > :nth-child(2)")) == ["bo", "bo", "bo", "bo"]
    expect tab.texts(css("tbody tr > :nth-child(4)")) == ["2", "0", "1", "1"]
  })
}

test "a match is one entry, with its totals, and then one finished game" with scenarios, test_tabs {
  play(() => {
    people = ["ann", "bo", "cy"].map(name => joined(name))
    id = gathered(people, match_with(1))
    tab = people[2].open_tab("/")
    expect tab.texts(css(".progress")) == ["A match · ann, bo and You"]

    people[0].send(beginning(people[0], id))
    write_all(people, id, [32, 14, 27, 14, 27, 32])
    tab.reload()
    expect tab.texts(css(".progress")) == ["Game 3 of 3 · Round 1 of 1 · ann 0, bo 2, You 2"]
    expect tab.title() == "(1) Your turn" and not tab.is_visible("Finished games")

    write_all(people, id, [32, 99, 88])
    tab.reload()
    expect tab.count(css(".game-card")) == 0 and tab.texts(css(".stats dd")) == ["1", "1", "1"]
    expect tab.texts(css("tbody tr > :nth-child(-n+4)"))
      == ["Friday A match", "ann and bo", "Won", "3"]
  })
}
