// Scenes that read back what the game's screen shows. A line begins 2 7 2 unless it says otherwise.
import test_tabs { BrowserTab, css }
import server/scenarios { becomes_true, wait }
import ../../share/setup { Setup }
import ../helpers/board { choose, colored, headline, scores }
import ../helpers/people { joined }
import ../helpers/requests { begun, duel_of, gathered, write_all }
import ../helpers/samples { friday }
import ../main { play }
import ../moves

with scenarios

fn preview(tab: BrowserTab) -> Text { tab.texts(css(".preview p")).join(" / ") }

test "the host begins once a friend has come, and both see the line" with test_tabs {
  play(() => {
    (ann, bo) = (joined("ann"), joined("bo"))
    expect ann.open_tab("/games/{gathered([copy ann])}").is_disabled("Begin the game")
    id = gathered([copy ann, copy bo])
    (host, guest) = (ann.open_tab("/games/{id}"), bo.open_tab("/games/{id}"))
    host.click("Begin the game")
    expect headline(host) == "Your turn" and host.title() == "Your turn · Friday"
    expect becomes_true(5s, () => headline(guest) == "ann's turn")
    expect guest.texts(css(".slot .caption")) == ["ann", "You"]
    expect guest.is_visible("Friday · Round 1 of 3") and scores(guest) == ["0", "0"]
  })
}

test "claims change color as the line grows, and score after each round" with test_tabs {
  play(() => {
    people = [joined("ann"), joined("bo")]
    id = begun(people)
    tab = people[0].open_tab("/games/{id}")
    write_all(people, id, [32])
    expect becomes_true(5s, () => colored(tab, "exact") == ["32"]) and scores(tab) == ["0", "0"]

    write_all(people, id, [27])
    expect becomes_true(5s, () => colored(tab, "exact") == ["27"])
    expect colored(tab, "over") == ["32"] and scores(tab) == ["0", "1"]

    write_all(people, id, [37, 52, 69])
    expect becomes_true(5s, () => colored(tab, "short") == ["69"])
    expect tab.texts(css(".claim .verdict")) == ["2 over", "1 over", "true", "true", "5 short"]
    expect tab.texts(css(".claim .caption")) == ["You", "bo", "bo", "You", "You"]
    expect tab.texts(css(".tally span")).join(" ") == "×0 ×0 ×5 ×2 ×0 ×1 ×1 ×3 ×0 ×1"
    expect scores(tab) == ["1", "2"] and tab.is_visible("Friday · Round 3 of 3")

    write_all(people, id, [23])
    expect becomes_true(5s, () => headline(tab) == "bo won") and scores(tab) == ["1", "3"]
    expect tab.texts(css(".standings small")) == ["0 true claims", "1 true claim"]
    expect tab.count(css(".slot")) == 0 and tab.name_of(css(".trophy")) == "bo won"
  })
}

test "pressing a claim lights up every digit that it counts" with test_tabs {
  play(() => {
    people = [joined("ann"), joined("bo")]
    id = begun(people)
    write_all(people, id, [32, 27])
    tab = people[0].open_tab("/games/{id}")
    tab.click("3 2 by You: 1 over")
    expect tab.texts(css(".lit")) == ["2", "2", "2", "2"]
    tab.click("The digit 7 appears 2 times")
    expect tab.texts(css(".lit")) == ["7", "7"]
  })
}

test "a digit that appears ten times ruins every claim of it, and its points are kept"
    with test_tabs {
  play(() => {
    people = [joined("ann"), joined("bo")]
    id = begun(people, Setup { ..friday, opening: [2, 2, 2, 2, 2, 2] })
    tab = people[0].open_tab("/games/{id}")
    for (written, verdicts, point) in [
      (92, "2 short", "0"),
      (22, "true, 7 over", "1"),
      (25, "1 over, 8 over, 1 short", "1"),
    ] {
      write_all(people, id, [written])
      expect becomes_true(5s, () => tab.texts(css(".claim .verdict")).join(", ") == verdicts)
      expect scores(tab) == [Text(point), "0"]
    }

    expect tab.texts(css(".tally span"))[2] == "×10"
    tab.click("9 2 by You: 1 over")
    expect tab.count(css(".lit")) == 10
    tab.click("The digit 2 appears 10 times")
    expect tab.count(css(".lit")) == 0
  })
}

test "a player sees what a pair would do, and can't repeat one or write early" with test_tabs {
  play(() => {
    people = [joined("ann"), joined("bo")]
    id = begun(people)
    write_all(people, id, [32, 37])
    (ann, bo) = (people[0].open_tab("/games/{id}"), people[1].open_tab("/games/{id}"))
    choose(ann, 27)
    expect ann.is_disabled("Write it")

    choose(bo, 32)
    expect bo.is_disabled("Write it") and preview(bo).starts_with("3 2 is already on the line.")
    choose(bo, 27)
    expect preview(bo)
      == "“The line has exactly two sevens.” 1 over / With this pair it would have 3. Ruins ann's 3 2. Makes your 3 7 true."
    expect bo.texts(css(".slot .digits")) == ["2 7", "· ·"]
    bo.click("Write it")
    expect colored(bo, "exact") == ["37"] and colored(bo, "over") == ["32", "27"]
    expect preview(bo).starts_with("Plan your next claim")

    // Bo has taken the pair that Ann was planning.
    expect becomes_true(5s, () => headline(ann) == "Your turn") and ann.is_disabled("Write it")
  })
}

test "two digits and Enter write a pair" with test_tabs {
  play(() => {
    people = [joined("ann"), joined("bo")]
    tab = people[0].open_tab("/games/{begun(people)}")
    for key in ["9", "9", "x", "3", "2"] {
      tab.press(key)
      wait(100ms)
    }

    tab.press("enter")
    expect colored(tab, "exact") == ["32"]
  })
}

test "a pair that was typed while waiting is written by Enter once the turn comes" with test_tabs {
  play(() => {
    people = [joined("ann"), joined("bo")]
    id = begun(people)
    tab = people[1].open_tab("/games/{id}")
    for key in ["1", "9", "enter"] { tab.press(key) }
    write_all(people, id, [32])
    wait(2s)
    expect headline(tab) == "Your turn" and colored(tab, "exact") == ["32"]
    tab.press("enter")
    expect colored(tab, "exact") == ["32", "19"]
  })
}

// Bo ends the first round and leads the second, so only the older line tells these moves apart.
test "a move that's overtaken by one from another device is refused" with test_tabs {
  play(() => {
    people = [joined("ann"), joined("bo")]
    id = begun(people)
    write_all(people, id, [32])
    phone = people[1].open_tab("/games/{id}")
    choose(phone, 19)
    phone.set_network(:late_request(2s))
    phone.click("Write it")
    write_all(people, id, [27])
    expect becomes_true(10s, () => phone.has_text(css("body"), "The game has moved on"))
    expect duel_of(people[0], id).turns.size == 2
  })
}

test "a pair is written once, whatever the network does" with test_tabs {
  play(() => {
    people = [joined("ann"), joined("bo")]
    id = begun(people)
    write_all(people, id, [32])
    tab = people[1].open_tab("/games/{id}")
    choose(tab, 27)
    tab.set_network(each(:lost_request(1), :lost_reply(1), :repeat(5s)))
    tab.click("Write it")
    wait(45s)
    expect duel_of(people[0], id).turns.size == 2 and colored(tab, "exact") == ["27"]
    expect not tab.has_text(css("body"), "moved on") and preview(tab).starts_with("Make a claim")
  })
}

test "the clock counts down, and then a rival can skip the late player" with test_tabs {
  play(() => {
    people = [joined("ann"), joined("bo")]
    id = begun(people)
    (ann, bo) = (people[0].open_tab("/games/{id}"), people[1].open_tab("/games/{id}"))
    expect becomes_true(1m, () => bo.is_visible("1:30 left")) and not bo.is_visible("Skip ann")
    wait(88s)
    expect not bo.is_visible("Skip ann")
    wait(4s)
    expect ann.is_visible("Time's up") and not ann.has_text(css("main"), "Skip")
    bo.click("Skip ann")
    expect headline(bo) == "Your turn" and bo.is_visible("2:00 left")
    expect bo.texts(css(".history .turn")) == ["ann ran out of time"]
  })
}

test "a player resigns, and the last one left wins" with test_tabs {
  play(() => {
    people = ["ann", "bo", "cy"].map(name => joined(name))
    id = begun(people)
    tab = people[1].open_tab("/games/{id}")
    tab.click("Resign")
    tab.click("Yes, resign")
    expect tab.texts(css(".standings small"))[1] == "Resigned" and not tab.is_visible("Write it")
    expect tab.texts(css(".slot .caption")) == ["ann", "cy"] and not tab.is_visible("Resign")
    people[0].send(Server.moves.resign(id))
    expect becomes_true(5s, () => headline(tab) == "cy won") and tab.count(css(".clock")) == 0
  })
}

test "the moves and the score sheet tell how each point came about" with test_tabs {
  play(() => {
    people = [joined("ann"), joined("bo")]
    id = begun(people)
    write_all(people, id, [32, 37, 27, 52, 19])
    tab = people[0].open_tab("/games/{id}")
    expect tab.texts(css(".history .round")) == ["Round 2: You +1, bo +1", "Round 1: You +1"]
    expect tab.texts(css(".history .turn p")) == [
      "You wrote 1 9 true",
      "You wrote 5 2 true",
      "bo wrote 2 7 1 over",
      "bo wrote 3 7 1 short",
      "You wrote 3 2 true",
    ]
    expect tab.texts(css(".history small")).filter(text => not text.is_empty())
      == ["Ruins your 3 2. Makes bo's 3 7 true."]
    expect tab.texts(css(".sheet tbody tr > *")).join(" ") == "You 1 1 · 2 bo 0 1 · 1"
  })
}

test "a finished game can be replayed a turn at a time" with test_tabs {
  play(() => {
    people = [joined("ann"), joined("bo")]
    id = begun(people)
    write_all(people, id, [32, 27, 37, 52, 19, 23])
    tab = people[0].open_tab("/games/{id}")
    tab.type("Turns shown", "2")
    expect colored(tab, "exact") == ["27"] and scores(tab) == ["0", "1"]
    tab.click("Previous turn")
    expect colored(tab, "exact") == ["32"] and tab.is_visible("Turn 1 of 6")
    for _ in 0..6 { tab.click("Next turn") }
    expect colored(tab, "exact") == ["37", "19"] and scores(tab) == ["2", "3"]
    expect tab.is_visible("Turn 6 of 6") and headline(tab) == "bo won"
  })
}

test "players who share a name are told apart, and your own claims are marked" with test_tabs {
  play(() => {
    people = [joined("ann"), joined("sam"), joined("other", name: "sam"), joined("You")]
    id = begun(people)
    write_all(people, id, [32, 19])
    tab = people[0].open_tab("/games/{id}")
    expect tab.texts(css(".standings .name")) == ["You", "sam (2)", "sam (3)", "You (4)"]
    expect headline(tab) == "sam (3)'s turn" and tab.texts(css(".mine .digits")) == ["3 2"]
  })
}

test "the headline tells a winner that they won, and names those who tied" with test_tabs {
  play(() => {
    people = ["ann", "bo", "cy"].map(name => joined(name))
    id = begun(people, Setup { ..friday, rounds: 1 })
    (last_pair, expected) = each((88, "You won"), (19, "You and cy tied"))
    write_all(people, id, [32, 66, last_pair])
    expect headline(people[0].open_tab("/games/{id}")) == expected
  })
}
