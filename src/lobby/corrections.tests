// Scenes of how the server corrects a waiting game's settings.
import test_tabs { css }
import server/scenarios { kill, start, wait }
import ../games
import ../helpers/people { joined }
import ../helpers/requests { beginning, code_of, correcting, gathered, setup_of }
import ../helpers/samples { as_hosted, guest_is_seated, saturday }
import ../main { at_once, play }

with scenarios

test "a correction is saved whole or not at all, even if the server crashes" {
  play(() => {
    ann = joined("ann")
    id = gathered([copy ann], as_hosted)
    before = ann.send(Server.games.one(id))
    same_call = ann.with_header("idempotency-key", "correction")
    _ = simulate(() => same_call.post_call(correcting(id)))
    expect [as_hosted, saturday].has(setup_of(ann, id))
    same_call.send(correcting(id))
    kill()
    start([])
    expect ann.send(Server.games.mine())
      == [games.GameView { ..before, setup: saturday, time_left: 2m }]
  })
}

test "only the host changes the settings, and not once the game has begun" {
  play(() => {
    (ann, bo, di) = (joined("ann"), joined("bo"), joined("di"))
    id = gathered([copy ann], as_hosted)
    chosen = each(saturday, as_hosted)
    no_such_game = di.post_call(correcting("nothing", chosen: chosen))
    expect no_such_game.status() == 404
    expect di.post_call(correcting(id, chosen: chosen)).body == no_such_game.body

    _ = bo.send(Server.lobby.take_seat(code_of(ann, id)))
    expect bo.send(correcting(id, chosen: chosen)) fails e
      and e.message == "Only the host can do that."
    expect di.post_call(correcting(id, chosen: chosen)).body == no_such_game.body
    expect setup_of(ann, id) == as_hosted

    ann.send(beginning(ann, id))
    expect ann.send(correcting(id, chosen: chosen)) fails e
      and e.message == "The game has already begun."
    expect setup_of(ann, id) == as_hosted
  })
}

test "no setting changes while a guest is seated, and one who leaves can come back afterward" {
  play(() => {
    (ann, bo) = (joined("ann"), joined("bo"))
    id = gathered([copy ann, copy bo], as_hosted)
    code = code_of(ann, id)
    chosen = each(
      Setup { ..as_hosted, title: "Saturday" },
      Setup { ..as_hosted, format: :whole_match },
      Setup { ..as_hosted, opening: [2, 7] },
      Setup { ..as_hosted, rounds: 5 },
      Setup { ..as_hosted, pace: :brisk },
    )

    expect ann.send(correcting(id, chosen: chosen)) fails e and e.message == guest_is_seated
    expect setup_of(bo, id) == as_hosted
    ann.send(correcting(id, chosen: as_hosted))

    bo.send(Server.lobby.leave(id))
    ann.send(correcting(id, chosen: chosen))
    expect bo.send(Server.lobby.take_seat(code)) == id and setup_of(bo, id) == chosen
  })
}

test "a correction that's sent straight to the server has the limits of a new game" {
  play(() => {
    ann = joined("ann")
    id = gathered([copy ann], as_hosted)
    (good, bad, message) = each(
      (`"Saturday"`, `" "`, "Name the game, in up to 60 characters."),
      ("[5,5]", "[1,2,3,4,5,6,7]", "Begin the line with 1 to 6 digits."),
      (`"rounds":1,`, `"rounds":11,`, "Choose from 1 to 10 rounds."),
    )

    call = correcting(id)
    reply = ann.post(call.path, call.body.replace(good, bad))
    expect reply.status() == 400 and reply.contains(message) and setup_of(ann, id) == as_hosted
    expect ann.post(call.path, call.body).status() == 200
  })
}

test "of two corrections at once, one is saved, and the other doesn't undo it" (_order: u32) {
  play(() => {
    ann = joined("ann")
    id = gathered([copy ann], as_hosted)
    choices = [saturday, Setup { ..as_hosted, rounds: 2 }]
    replies = at_once(2, i => ann.post_call(correcting(id, chosen: choices[i])))
    saved = choices.find(setup_of(ann, id)) else panic("one of them is saved")
    expect replies[saved].status() == 200
    expect replies[1 - saved].contains("You've changed the settings since you opened this.")
  })
}

test "of a correction and a seat that are asked for at once, just one is accepted" (_order: u32) {
  play(() => {
    (ann, bo) = (joined("ann"), joined("bo"))
    id = gathered([copy ann], as_hosted)
    sitting = Server.lobby.take_seat(code_of(ann, id), as_hosted)
    replies =
      at_once(2, i => if i == 0 { ann.post_call(correcting(id)) } else { bo.post_call(sitting) })
    game_view = ann.send(Server.games.one(id))
    outcome = (replies[0].status(), replies[1].status(), game_view.setup, game_view.players.size)
    expect outcome == (200, 400, saturday, 1) or outcome == (400, 200, as_hosted, 2)
  })
}

test "a press on Take a seat that a correction overtakes is refused, and the next one isn't"
    with test_tabs {
  play(() => {
    (ann, bo) = (joined("ann"), joined("bo"))
    id = gathered([copy ann], as_hosted)
    tab = bo.open_tab("/join/{code_of(ann, id)}")
    tab.set_network(:late_request(3s))
    tab.click("Take a seat")
    ann.send(correcting(id))
    tab.set_network(:ok)
    wait(4s)
    expect tab.has_text(css("body"), "The host has just changed the settings.")
    expect tab.texts(css("h1")) == ["Saturday"] and bo.send(Server.games.mine()).is_empty()
    tab.click("Take a seat")
    expect tab.address() == "/games/{id}"

    // He's seated now, so a second tab that's out of date just leads him to his seat.
    expect bo.send(Server.lobby.take_seat(code_of(ann, id), as_hosted)) == id
  })
}
