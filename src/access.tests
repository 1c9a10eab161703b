import server/access_test { Customer }
import server/scenarios { TestClient, wait }
import ../share/setup { Setup }
import ./account { joined }
import ./lobby { code_of, friday, gathered }
import ./moves { begun, writing }
import ./main { play }
import ./rematch

// This fails if a user can see or change what's another's. It finds each export by itself.
test "each route keeps users apart" with scenarios {
  set_time_limit(5m)
  access_test.run(play, set_up_users, [
    :shared("/_calls/account/join"),
    :shared("/_calls/reset/*"),

    // An invitation works for whoever has its code.
    :shared_input("POST /_calls/lobby/invitation", "code"),
    :shared_input("POST /_calls/lobby/take_seat", "code"),
  ])
}

// This is called for each of two users, on one server.
fn set_up_users(name: Str) -> Customer {
  (user, signed_out) = (joined(name), joined("old-{name}"))
  expect signed_out.post("/_calls/sign_out", "").status() == 204
  (friend, chosen) = (joined("friend-{name}"), Setup { ..friday, title: "{name}'s game" })
  set_up_games(user, friend, chosen)
  Customer { people: [user, friend], refused: [(signed_out, "/_calls/account/my_name")] }
}

// The test learns how to call each export from these.
fn set_up_games(host: TestClient, friend: TestClient, chosen: Setup) {
  waiting = gathered([copy host, copy friend], chosen)
  friend.send(Server.lobby.leave(waiting))
  _ = friend.send(Server.lobby.take_seat(code_of(host, waiting)))
  playing = begun([copy host, copy friend], chosen)
  host.send(writing(playing, 0, 32))
  wait(3m)
  host.send(Server.moves.skip(playing, 1))
  finished = begun([copy host, copy friend], chosen)
  friend.send(Server.moves.resign(finished))
  _ = host.send(Server.rematch.ask(finished))
}
