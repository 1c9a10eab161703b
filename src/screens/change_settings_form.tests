// Scenes of "Change settings", and of what everyone's screen shows afterward.
import test_tabs { BrowserTab, css }
import server/scenarios { TestClient, becomes_true, kill, start, wait }
import ../../share/setup { Setup }
import ../games
import ../helpers/board { headline, line_on, totals, write }
import ../helpers/people { joined }
import ../helpers/requests { begun, code_of, correcting, gathered, setup_of, write_all }
import ../helpers/samples { as_hosted, friday, guest_is_seated, saturday }
import ../lobby
import ../main { play }

with scenarios, test_tabs

fn open_form(host: TestClient, id: Str) -> BrowserTab {
  tab = host.open_tab("/games/{id}")
  tab.click("Change settings")
  tab
}

fn fields(tab: BrowserTab) -> Text {
  typed = ["Name of the game", "Opening digits", "Rounds", "Time for a turn"]
  chosen = ["One game", "A match"].filter(label => tab.is_checked(label))
  "{typed.map(label => tab.value(label)).join(", ")}, {chosen.join("")}"
}

fn type_saturday(tab: BrowserTab) {
  tab.type("Name of the game", "Saturday")
  tab.click("A match")
  tab.type("Opening digits", "5 5")
  tab.type("Rounds", "1")
  tab.type("Time for a turn", "Two minutes")
}

// The settings as a waiting room or an invitation shows them.
fn summary(tab: BrowserTab) -> Text {
  tab.texts(css(".room hgroup > *, .format .badge, .opening .digit")).join(" ")
}

const friday_fields = "Friday, 272, 6, leisurely, One game"
const saturday_fields = "Saturday, 55, 1, brisk, A match"
const friday_summary = "Friday 6 rounds · A day for a turn One game 2 7 2"
const saturday_summary = "Saturday 1 round · Two minutes for a turn A match 5 5"

test "a host corrects all five settings, and keeps the address and the code through a restart" {
  play(() => {
    ann = joined("ann")
    id = gathered([copy ann], as_hosted)
    (code, home, room) = (code_of(ann, id), ann.open_tab("/"), ann.open_tab("/games/{id}"))
    tab = open_form(ann, id)
    expect fields(tab) == friday_fields
    type_saturday(tab)
    tab.click("Save")
    expect summary(tab) == saturday_summary and tab.is_focused("Change settings")
    for has_restarted in [false, true] {
      if has_restarted {
        kill()
        start([])
        for screen in [copy tab, copy home, copy room] { screen.reload() }
      }

      expect becomes_true(5s, () => home.texts(css(".game-card h2")) == ["Saturday"])
      expect becomes_true(5s, () => summary(room) == saturday_summary)
      expect tab.address() == "/games/{id}" and tab.is_visible(code)
      tab.click("Change settings")
      expect fields(tab) == saturday_fields
      tab.click("Cancel")
    }
  })
}

test "an open invitation follows a correction, and the game is played by the new settings" {
  play(() => {
    host = joined("ann")
    id = gathered([copy host], as_hosted)
    (ann, bo) = (open_form(host, id), joined("bo").open_tab("/join/{code_of(host, id)}"))
    type_saturday(ann)
    expect summary(bo) == friday_summary
    ann.click("Save")
    expect becomes_true(5s, () => summary(bo) == saturday_summary)
    bo.click("Take a seat")
    expect becomes_true(5s, () => ann.is_visible("Remove bo"))
    ann.click("Begin the game")
    expect ann.is_visible("Game 1 of 2") and line_on(ann) == "55" and ann.is_visible("2:00 left")

    write(ann, 35)
    write(bo, 14)
    write(bo, 14)
    write(ann, 99)
    expect headline(ann) == "bo won the match" and totals(ann) == ["1", "2"]
  })
}

test "a refused save says why and keeps what was typed, and Cancel changes nothing" {
  play(() => {
    ann = joined("ann")
    id = gathered([copy ann], as_hosted)
    tab = open_form(ann, id)
    (label, typed, message) = each(
      ("Rounds", "11", "Choose from 1 to 10 rounds."),
      ("Name of the game", " ", "Name the game, in up to 60 characters."),
      ("Opening digits", "1234567", "Begin the line with 1 to 6 digits."),
    )

    tab.type("Name of the game", "Sunday")
    tab.type(label, typed)
    as_typed = fields(tab)
    tab.click("Save")
    expect tab.is_visible(message) and fields(tab) == as_typed
    tab.click("Cancel")
    expect summary(tab) == friday_summary and setup_of(ann, id) == as_hosted

    tab.click("Change settings")
    expect fields(tab) == friday_fields and not tab.is_visible(message)
    tab.click("Save")
    expect summary(tab) == friday_summary and setup_of(ann, id) == as_hosted
  })
}

test "only the host is offered Change settings, and only until the game begins" {
  play(() => {
    people = [joined("ann"), joined("bo")]
    id = gathered(people, as_hosted)
    (ann, bo) = (people[0].open_tab("/games/{id}"), people[1].open_tab("/games/{id}"))
    left_open = open_form(people[0], id)
    expect ann.is_visible("Change settings") and not bo.is_visible("Change settings")
    ann.click("Begin the game")
    expect becomes_true(5s, () => headline(left_open) == "Your turn")
    expect not ann.is_visible("Change settings") and not left_open.is_visible("Save")
  })
}

test "a host who's typing when a guest sits down is told, and can save once they've left" {
  play(() => {
    (ann, bo) = (joined("ann"), joined("bo"))
    id = gathered([copy ann], as_hosted)
    (tab, notice) = (open_form(ann, id), "These can't change while a guest is seated.")
    type_saturday(tab)
    as_typed = fields(tab)
    expect not tab.has_text(css("form"), notice)
    _ = bo.send(Server.lobby.take_seat(code_of(ann, id)))
    expect becomes_true(5s, () => tab.has_text(css("form"), notice))
    tab.click("Save")
    expect tab.is_visible(guest_is_seated) and fields(tab) == as_typed
    expect setup_of(bo, id) == as_hosted

    bo.send(Server.lobby.leave(id))
    expect becomes_true(5s, () => not tab.has_text(css("form"), notice))
    tab.click("Save")
    expect summary(tab) == saturday_summary
  })
}

test "a form that was left open doesn't undo a save from another tab" {
  play(() => {
    ann = joined("ann")
    id = gathered([copy ann], as_hosted)
    tab = open_form(ann, id)
    tab.type("Rounds", "2")
    ann.send(correcting(id))
    wait(5s)
    tab.click("Save")
    expect tab.has_text(css("form"), "You've changed the settings since you opened this.")
    expect tab.value("Rounds") == "2" and setup_of(ann, id) == saturday
    tab.click("Cancel")
    tab.click("Change settings")
    expect fields(tab) == saturday_fields
  })
}

test "a save whose reply is lost still returns to the waiting room" {
  play(() => {
    ann = joined("ann")
    tab = open_form(ann, gathered([copy ann], as_hosted))
    type_saturday(tab)
    tab.set_network(:lost_reply(1))
    tab.click("Save")
    expect becomes_true(30s, () => summary(tab) == saturday_summary)
  })
}

test "a rematch is turned into a match, and the game that it came from stays as it was" {
  play(() => {
    people = [joined("ann"), joined("bo")]
    two_rounds = Setup { ..friday, rounds: 2 }
    id = begun(people, two_rounds)
    write_all(people, id, [32, 27, 13, 41])
    results = people.map(person => person.send(Server.games.finished()))
    bo = people[1].open_tab("/games/{id}")
    bo.click("Rematch")
    bo.click("Change settings")
    bo.click("A match")
    bo.type("Rounds", "3")
    bo.click("Save")

    ann = people[0].open_tab("/games/{id}")
    if each(true, false) {
      ann.visit("/join/{people[1].send(Server.games.mine())[0].code}")
    } else {
      ann.click("Join the rematch")
    }

    expect ann.is_visible("A match") and ann.is_visible("3 rounds · Two minutes for a turn")
    ann.click("Take a seat")
    expect ann.address() == bo.address() and summary(ann) == summary(bo)
    expect becomes_true(5s, () => bo.is_visible("Remove ann"))
    bo.click("Begin the game")
    expect bo.is_visible("Friday · Game 1 of 2 · Round 1 of 3") and headline(bo) == "Your turn"

    ann.visit("/games/{id}")
    expect ann.is_visible("Friday · Game over") and headline(ann) == "bo won"
    expect setup_of(people[0], id) == two_rounds
    expect people.map(person => person.send(Server.games.finished())) == results
  })
}
