// Scenes of the limit on the games that one account hosts.
import server/scenarios { TestClient, kill, start }
import ../share/setup { Setup }
import ./account { joined }
import ./games
import ./lobby { friday }
import ./main { play }
import ./moves { begun, duel_of, write_all }

with scenarios

const too_many =
  "You've hosted 100 games in the last 24 hours. Try again later, or ask a friend to host."

// The first of these people hosts each game.
fn begin_games(people: [TestClient], count: Int) {
  for _ in 0..count { _ = begun(people) }
}

// Asks to host a game, and returns the reason if that's refused.
fn refusal_to_host(person: TestClient) -> Text? {
  _ = person.send(Server.lobby.host(friday)) catch error { return error.message }
  none
}

test "someone who has hosted 100 games can't host another, even after a restart, but can play" {
  set_time_limit(2m)
  play(() => {
    (ann, bo) = (joined("ann"), joined("bo"))
    begin_games([copy ann, copy bo], 100)
    expect refusal_to_host(ann) == too_many
    kill()
    start([])
    expect refusal_to_host(ann) == too_many

    people = [copy bo, copy ann]
    id = begun(people, Setup { ..friday, rounds: 1 })
    write_all(people, id, [32, 19])
    expect duel_of(ann, id).is_over()
  })
}
