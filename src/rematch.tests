import test_tabs { css }
import server/scenarios { TestClient, becomes_true, wait }
import ./games
import ./helpers/board { headline }
import ./helpers/people { joined }
import ./helpers/requests {
  beginning, begun, code_of, finished_game, player_id, seated_in_rematch, setup_of,
}
import ./helpers/samples { as_hosted, friday, guest_is_seated, saturday }
import ./main { at_once, play }
import ./moves

with scenarios

fn names_in(player: TestClient, id: Str) -> List<Text> {
  player.send(Server.games.one(id)).players.map(it => it.name)
}

test "one player asks for a rematch, and the other is offered a seat in it" with test_tabs {
  play(() => {
    people = [joined("ann"), joined("bo")]
    id = finished_game(people)
    (ann, bo) = (people[0].open_tab("/games/{id}"), people[1].open_tab("/games/{id}"))
    bo.click("Rematch")
    again = copy people[1].send(Server.games.mine())[0]
    expect bo.address() == "/games/{again.id}" and names_in(people[1], again.id) == ["bo"]
    expect Setup { ..again.setup, opening: friday.opening } == friday

    expect becomes_true(5s, () => ann.is_visible("Join the rematch"))
    ann.click("Join the rematch")
    expect ann.address() == bo.address() and names_in(people[0], again.id) == ["bo", "ann"]
  })
}

test "three players who ask at once end up in the same rematch" (_order: u32) {
  play(() => {
    people = ["ann", "bo", "cy"].map(name => joined(name))
    id = finished_game(people)
    ids = at_once(3, i => seated_in_rematch(people[i], id))
    expect Set.of(ids).size == 1 and names_in(people[0], ids[0]).sorted() == ["ann", "bo", "cy"]
  })
}

test "a rematch waits for the game to end, can be asked for anew, and can't be joined late" {
  play(() => {
    people = ["ann", "bo", "cy"].map(name => joined(name))
    (ann, bo, cy) = (people[0], people[1], people[2])
    expect ann.send(Server.rematch.ask(begun(people))) fails e
      and e.message == "This game isn't over yet."

    id = finished_game(people)
    asking = Server.rematch.ask(id)
    expect joined("mal").send(asking) fails e and e.kind is :not_found
    ann.send(Server.lobby.call_off(seated_in_rematch(ann, id)))
    again = seated_in_rematch(bo, id)
    expect seated_in_rematch(ann, id) == again
    bo.send(Server.moves.begin(again, bo.send(Server.games.one(again)).players.map(it => it.id)))
    expect cy.send(asking) fails e and e.message == "The rematch has begun without you."
  })
}

test "a player isn't offered a seat in a rematch that has begun without them" with test_tabs {
  play(() => {
    people = ["ann", "bo", "cy"].map(name => joined(name))
    id = finished_game(people)
    again = seated_in_rematch(people[0], id)
    _ = people[1].send(Server.rematch.ask(id))
    people[0].send(beginning(people[0], again))
    tab = people[2].open_tab("/games/{id}")
    expect not tab.is_visible("Join the rematch")
    expect tab.is_visible("The rematch has no seat for you.")
  })
}

// Has this player host the rematch and save these settings for it, and returns its id.
fn corrected_rematch(host: TestClient, id: Str, chosen: Setup) -> Text {
  again = seated_in_rematch(host, id)
  host.send(Server.lobby.change_settings(again, setup_of(host, again), chosen))
  again
}

test "a rematch with other settings opens its invitation, and seats nobody" with test_tabs {
  play(() => {
    people = [joined("ann"), joined("bo")]
    id = finished_game(people, as_hosted)
    again = corrected_rematch(people[1], id, saturday)
    (ann, bo) = (people[0].open_tab("/games/{id}"), people[1].open_tab("/games/{again}"))
    ann.click("Join the rematch")
    expect ann.address() == "/join/{code_of(people[1], again)}" and headline(ann) == "Saturday"
    expect ann.is_visible("A match") and ann.is_visible("1 round · Two minutes for a turn")
    expect ann.texts(css(".opening .digit")) == ["5", "5"]
    wait(5s)
    expect bo.texts(css(".seats .name")) == ["bo"] and bo.is_disabled("Begin the game")

    ann.click("Take a seat")
    expect ann.address() == bo.address() and names_in(people[0], again) == ["bo", "ann"]
    ann.back()
    ann.click("Join the rematch")
    expect ann.address() == bo.address()
  })
}

test "one press seats a player again once a correction is undone, and a call-off ends the offer"
    with test_tabs {
  play(() => {
    people = [joined("ann"), joined("bo")]
    id = finished_game(people, as_hosted)
    again = corrected_rematch(people[1], id, Setup { ..as_hosted, rounds: 2 })
    ann = people[0].open_tab("/games/{id}")
    ann.click("Join the rematch")
    expect ann.address() == "/join/{code_of(people[1], again)}"
    ann.back()
    expect names_in(people[1], again) == ["bo"]

    people[1].send(Server.lobby.change_settings(again, setup_of(people[1], again), as_hosted))
    ann.click("Join the rematch")
    expect ann.address() == "/games/{again}" and names_in(people[1], again) == ["bo", "ann"]

    people[1].send(Server.lobby.call_off(again))
    ann.visit("/games/{id}")
    expect ann.is_visible("Rematch") and not ann.is_visible("Join the rematch")
  })
}

test "a press on Rematch that a corrected rematch overtakes opens its invitation" with test_tabs {
  play(() => {
    people = [joined("ann"), joined("bo")]
    id = finished_game(people, as_hosted)
    ann = people[0].open_tab("/games/{id}")
    ann.set_network(:late_request(3s))
    ann.click("Rematch")
    again = corrected_rematch(people[1], id, saturday)
    wait(4s)
    expect ann.address() == "/join/{code_of(people[1], again)}"
    expect names_in(people[1], again) == ["bo"]
  })
}

type Setting = title | format | opening | rounds | pace

// The finished game's settings, with these taken from Saturday's.
fn changed_in(settings: [Setting]) -> Setup {
  Setup {
    title: if settings.has(:title) { saturday.title } else { as_hosted.title },
    format: if settings.has(:format) { saturday.format } else { as_hosted.format },
    opening: if settings.has(:opening) { saturday.opening } else { as_hosted.opening },
    rounds: if settings.has(:rounds) { saturday.rounds } else { as_hosted.rounds },
    pace: if settings.has(:pace) { saturday.pace } else { as_hosted.pace },
  }
}

test "one press seats a player just when nothing but the opening digits has changed"
    with test_tabs {
  set_time_limit(2m)
  play(() => {
    changed = Setting.all.filter(_ => each(false, true))
    people = [joined("ann"), joined("bo")]
    id = finished_game(people, as_hosted)
    again = corrected_rematch(people[1], id, changed_in(changed))
    ann = people[0].open_tab("/games/{id}")
    ann.click("Join the rematch")
    expect (ann.address(), names_in(people[1], again))
      == if changed.all(setting => setting is :opening) {
        ("/games/{again}", ["bo", "ann"])
      } else {
        ("/join/{code_of(people[1], again)}", ["bo"])
      }
  })
}

test "of a press and a correction at once, the one that comes first stands" (_order: u32) {
  play(() => {
    people = [joined("ann"), joined("bo")]
    (ann, bo, id) = (people[0], people[1], finished_game(people, as_hosted))
    again = seated_in_rematch(bo, id)
    offered = bo.send(Server.games.one(again))
    brisk = Setup { ..offered.setup, pace: :brisk }
    replies = at_once(2, i => {
      if i == 0 { return ann.post_call(Server.rematch.ask(id)) }
      bo.post_call(Server.lobby.change_settings(again, offered.setup, brisk))
    })

    outcome = (setup_of(bo, again), names_in(bo, again))
    if replies[1].status() == 200 {
      expect outcome == (brisk, ["bo"]) and replies[0].contains(offered.code)
    } else {
      expect outcome == (offered.setup, ["bo", "ann"]) and replies[0].contains(again)
      expect replies[1].contains(guest_is_seated)
    }
  })
}

test "a corrected rematch's code is kept from a player who was removed from it, or is too late" {
  play(() => {
    people = ["ann", "bo", "cy"].map(name => joined(name))
    (ann, bo, cy) = (people[0], people[1], people[2])
    id = finished_game(people, as_hosted)
    again = corrected_rematch(bo, id, saturday)
    _ = ann.send(Server.lobby.take_seat(code_of(bo, again), saturday))
    if each(false, true) {
      bo.send(beginning(bo, again))
      expect cy.send(Server.rematch.ask(id)) fails e
        and e.message == "The rematch has begun without you."
      expect seated_in_rematch(ann, id) == again
    } else {
      bo.send(Server.lobby.remove_player(again, player_id(bo, again, 1)))
      expect ann.send(Server.rematch.ask(id)) fails e
        and e.message == "The host removed you from that game."
    }
  })
}

type Event = asks(Seat) | leaves(Seat) | is_removed(Seat) | begins | is_called_off | fills_up
type Seat = Int where 0 <= it <= 2
type Events = List<Event> where it.size <= 8

// Ann hosts each rematch. An event that the server refuses changes nothing, so it's passed over.
fn happen(event: Event, people: [TestClient], id: Str) {
  ann = copy people[0]
  again = seated_in_rematch(ann, id)
  _ = match event {
    :asks(seat) => people[seat].post_call(Server.rematch.ask(id))
    :leaves(seat) => people[seat].post_call(Server.lobby.leave(again))
    :is_removed(seat) => ann.post_call(Server.lobby.remove_player(again, player_id(ann, id, seat)))
    :begins => ann.post_call(beginning(ann, again))
    :is_called_off => ann.post_call(Server.lobby.call_off(again))
    :fills_up => {
      sitting = Server.lobby.take_seat(code_of(ann, again))
      people[3..].map(outsider => outsider.post_call(sitting))[0]
    }
  }
}

test "whatever has become of a rematch, its button is there just when it works" (
  events: Events,
  seat: Seat,
) with test_tabs {
  set_time_limit(2m)
  play(() => {
    people = List.filled_by(8, i => joined("p{i}"))
    id = finished_game(people[..3])
    for event in events { happen(event, people, id) }
    has_button = people[seat].open_tab("/games/{id}").count(css("header .primary")) == 1
    expect has_button == (people[seat].post_call(Server.rematch.ask(id)).status() == 200)
  })
}
