import test_tabs { css }
import server/access_test { Customer }
import server/request_search
import server/scenarios { Reply, TestClient, anonymous, becomes_true, wait }
import server/two_worlds
import ../share/setup { Pace, Setup }
import ./games
import ./helpers/people { joined, reset_password }
import ./helpers/requests { begun, code_of, gathered, player_id, write_all, writing }
import ./helpers/samples { friday, match_with }
import ./lobby
import ./main { play }
import ./moves
import ./rematch

// This fails if a user can see or change what's another's. It finds each export by itself.
test "each route keeps users apart" with scenarios {
  set_time_limit(5m)
  access_test.run(play, set_up_users, [
    :shared("/_calls/account/join"),
    :shared("/_calls/reset/*"),

    // An invitation works for whoever has its code.
    :shared_input("POST /_calls/lobby/invitation", "code"),
    :shared_input("POST /_calls/lobby/take_seat", "code"),
  ])
}

// This sends thousands of generated requests, and fails if one breaks a rule or gets a 500.
test "no request breaks a rule" (seed: request_search.Seed) with scenarios {
  set_time_limit(5m)
  request_search.run(play, seed, set_up_users)
}

// This plays a scene with the secret and without it, and fails if an outsider is sent anything
// different by any route.
test "a stranger can't tell what's played in a game, even with its code" with scenarios {
  set_time_limit(5m)
  two_worlds.run(play, worlds => {
    (ann, bo, mal) = (joined("ann"), joined("bo"), joined("mal"))
    id = begun([copy ann, bo])
    expect mal.send(Server.lobby.invitation(code_of(ann, id))) fails e and e.kind is :not_found
    _ = worlds.secretly(
      owner: ann,
      outsiders: [mal, anonymous()],
      () => ann.post_call(writing(id, 0, 32)),
    )

    _ = calls_about(mal, id)
    reset_password("bo", "another-password")
  })
}

test "a stranger gets the same answer for a game as for one that doesn't exist" with scenarios {
  play(() => {
    (ann, mal) = (joined("ann"), joined("mal"))
    id = if each(false, true) { begun([ann, joined("bo")]) } else { gathered([ann]) }
    for i, call in calls_about(mal, id) {
      expect call.status() == 404 and call.body == calls_about(mal, "nothing")[i].body
    }
  })
}

test "a stranger gets that answer for a match too, and for each of its games" with scenarios {
  play(() => {
    (people, di) = (["ann", "bo", "cy"].map(name => joined(name)), joined("di"))
    id = begun(people, match_with(1))
    for _ in 0..each(0..=3) { write_all(people, id, [32, 14, 27]) }
    for games_seen in 0..3 {
      about_nothing = calls_about(di, "nothing", games_seen: games_seen)
      for i, call in calls_about(di, id, games_seen: games_seen) {
        expect call.status() == 404 and call.body == about_nothing[i].body
      }
    }
  })
}

fn calls_about(caller: TestClient, id: Str, games_seen: Int = 0) -> List<Reply> {
  [
    caller.post_call(Server.games.one(id)),
    caller.post_call(Server.lobby.change_settings(id, friday, friday)),
    caller.post_call(Server.lobby.change_settings(id, friday, match_with(1))),
    caller.post_call(Server.lobby.leave(id)),
    caller.post_call(Server.lobby.remove_player(id, "")),
    caller.post_call(Server.lobby.call_off(id)),
    caller.post_call(Server.moves.begin(id, [])),
    caller.post_call(writing(id, 0, 32, games_seen: games_seen)),
    caller.post_call(Server.moves.skip(id, 0, games_seen)),
    caller.post_call(Server.moves.resign(id)),
    caller.post_call(Server.rematch.ask(id)),
  ]
}

test "nobody is sent another's email address, from the invitation to the rematch"
    with scenarios, test_tabs {
  play(() => {
    (host, guest) = (joined("host-mailbox", name: "ann"), joined("guest-mailbox", name: "bo"))
    id = gathered([copy host])
    (hosts, guests) = (host.open_tab("/games/{id}"), guest.open_tab("/join/{code_of(host, id)}"))
    expect guests.is_visible("ann invites you to play")
    guests.click("Take a seat")
    expect guests.texts(css(".seats .name")) == ["ann", "bo"]
    onlookers = joined("cy").open_tab("/join/{code_of(host, id)}")
    expect onlookers.texts(css(".seats .name")) == ["ann", "bo"]
    expect becomes_true(5s, () => hosts.is_visible("Remove bo"))
    hosts.click("Begin the game")
    expect becomes_true(5s, () => guests.is_visible("ann's turn"))

    guest.send(Server.moves.resign(id))
    for tab in [copy hosts, copy guests] {
      expect becomes_true(5s, () => tab.is_visible("Rematch") or tab.is_visible("Join the rematch"))
      tab.click(css("header .primary"))
      tab.click("Games")
      expect tab.is_visible("Waiting for players") and tab.is_visible("Finished games")
    }

    // Each tab's record does have the other's name, so it would have an address too.
    expect hosts.received_text().contains(`"bo"`) and guests.received_text().contains(`"ann"`)
    expect not hosts.received_text().contains("guest-mailbox")
    expect not guests.received_text().contains("host-mailbox")
    expect not onlookers.received_text().contains("-mailbox")
  })
}

// They try every id and code in the scene. A waiting game's code is meant to work, so this one
// begins.
test "a stranger can't tell that a game exists" with scenarios {
  set_time_limit(5m)
  two_worlds.run(play, worlds => {
    (ann, bo, mal) = (joined("ann"), joined("bo"), joined("mal"))
    set_up_games(mal, bo, friday)
    _ = worlds.secretly(
      owner: ann,
      outsiders: [mal, anonymous()],
      () => ann.post_call(writing(begun([copy ann, copy bo]), 0, 32)),
    )

    waiting = gathered([copy mal, copy bo])
    mal.send(Server.lobby.remove_player(waiting, player_id(mal, waiting, 1)))
    mal.send(Server.lobby.leave(gathered([copy bo, copy mal])))
    reset_password("bo", "another-password")
  })
}

// This is called for each of two users, on one server.
fn set_up_users(name: Str) -> Customer {
  (user, signed_out) = (joined(name), joined("old-{name}"))
  expect signed_out.post("/_calls/sign_out", "").status() == 204
  reset_password("old-{name}", "another-password")
  (friend, chosen) = (joined("friend-{name}"), Setup { ..friday, title: "{name}'s game" })
  set_up_games(user, friend, chosen)
  Customer { people: [user, friend], refused: [(signed_out, "/_calls/account/my_name")] }
}

// The test learns how to call each export from these.
fn set_up_games(host: TestClient, friend: TestClient, chosen: Setup) {
  waiting = gathered([copy host, copy friend], chosen)
  friend.send(Server.lobby.leave(waiting))
  _ = friend.send(Server.lobby.take_seat(code_of(host, waiting)))
  emptied = gathered([copy host, copy friend], chosen)
  host.send(Server.lobby.remove_player(emptied, player_id(host, emptied, 1)))
  alone = gathered([copy host], chosen)
  for pace in Pace.all.reversed() {
    seen = host.send(Server.games.one(alone)).setup
    host.send(Server.lobby.change_settings(alone, seen, Setup { ..chosen, pace }))
    _ = friend.send(Server.lobby.take_seat(code_of(host, alone), Setup { ..chosen, pace }))
    friend.send(Server.lobby.leave(alone))
  }

  playing = begun([copy host, copy friend], chosen)
  host.send(writing(playing, 0, 32))
  wait(3m)
  host.send(Server.moves.skip(playing, 1))
  players = [copy host, copy friend]
  write_all(players, begun(players, Setup { ..chosen, rounds: 1, format: :whole_match }), [
    32, 14, 27,
  ])
  finished = begun([copy host, copy friend], chosen)
  friend.send(Server.moves.resign(finished))
  _ = host.send(Server.rematch.ask(finished))
}
