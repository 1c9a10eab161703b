// Scenes of whom a replay shows as resigned, and whom it waits for. Every line here begins 2 7 2.
import test_tabs { BrowserTab, css }
import server/scenarios
import ../../share/setup { Format, Setup }
import ../helpers/board { headline, line_on, lit_up, marked_resigned, places, scores, totals }
import ../helpers/people { called }
import ../helpers/requests { begun, write_all }
import ../helpers/samples { friday }
import ../main { play }
import ../moves

with scenarios, test_tabs

// Opens Ann's screen after a game or two, in the first of which Cy resigned before his turn.
fn after_cy_resigned(format: Format) -> BrowserTab {
  people = called(["Ann", "Bo", "Cy"])
  id = begun(people, Setup { ..friday, rounds: 2, format })
  write_all(people, id, [32])
  people[2].send(Server.moves.resign(id))
  write_all(people, id, [27, 13, 41])
  if format is :whole_match { write_all(people, id, [17, 32, 55, 19]) }
  people[0].open_tab("/games/{id}")
}

test "a player who resigned in an earlier game is out at every step of a later one" {
  play(() => {
    tab = after_cy_resigned(:whole_match)
    tab.click("Replay game 2")
    for turn, expected in [
      "now Bo, then You", "now You", "now You", "now You, then Bo", "now You, then Bo", "now Bo",
      "",
    ] {
      tab.type("Turns shown", "{turn}")
      expect tab.is_visible("Turn {turn} of 6") and marked_resigned(tab) == [false, false, true]
      expect places(tab).join(", ") == expected
    }

    tab.type("Turns shown", "1")
    expect line_on(tab) == "27217" and lit_up(tab) == ["You"]
    tab.type("Turns shown", "3")
    expect line_on(tab) == "2721732" and tab.texts(css(".claim .caption")) == ["Bo", "You"]
    expect scores(tab) == ["1", "0", "0"] and totals(tab) == ["1", "2", "0"]
  })
}

test "in the game that they resigned from, a player is out from the first turn they sat out" {
  play(() => {
    format = each(Format.whole_match, Format.one_game)
    tab = after_cy_resigned(format)
    if format is :whole_match { tab.click("Replay game 1") }
    for turn in 0..=6 {
      tab.type("Turns shown", "{turn}")
      expect marked_resigned(tab) == [false, false, turn >= 3]
    }

    tab.type("Turns shown", "4")
    expect line_on(tab) == "272322713" and tab.texts(css(".claim .caption")) == ["You", "Bo", "Bo"]
    expect places(tab) == ["now You"] and lit_up(tab) == ["You"] and scores(tab) == ["0", "1", "0"]
  })
}

// Ann has the sixth turn, which is the last of round 2.
test "before a round's last turn is sat out, a replay waits for the next round, if there is one" {
  play(() => {
    (rounds, expected) = each((2, ""), (3, "now Cy, then You"))
    people = called(["Ann", "Bo", "Cy"])
    id = begun(people, Setup { ..friday, rounds })
    people[0].send(Server.moves.resign(id))
    write_all(people, id, [32, 27, 13, 41, 55, 19][..rounds * 2])
    tab = people[1].open_tab("/games/{id}")
    tab.type("Turns shown", "5")
    expect places(tab).join(", ") == expected and lit_up(tab).size == rounds - 2
    expect tab.count(css(".trophy")) == 0
  })
}

test "a resignation that ends the game shows only at the last step, but the headline stays" {
  play(() => {
    people = called(["Ann", "Bo"])
    id = begun(people)
    write_all(people, id, [32, 19, 18])
    people[1].send(Server.moves.resign(id))
    tab = people[0].open_tab("/games/{id}")
    expect headline(tab) == "You won"
      and tab.is_visible("Turn 3 of 3")
      and scores(tab) == ["1", "1"]
    expect marked_resigned(tab) == [false, true] and tab.name_of(css(".trophy")) == "Ann won"
    expect places(tab).is_empty()

    tab.click("Previous turn")
    expect headline(tab) == "You won" and tab.count(css(".trophy")) == 0
    expect tab.texts(css(".standings small")) == ["1 true claim", "1 true claim"]
    expect lit_up(tab) == ["Bo"] and places(tab) == ["now Bo", "then You"]
  })
}
