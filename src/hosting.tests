// Scenes of the limit on the games that one account hosts.
import server/scenarios { TestClient, kill, move_clock, start }
import ../share/setup { Setup }
import ./account { joined }
import ./lobby { code_of, friday }
import ./main { play }
import ./moves { beginning, begun, duel_of, write_all }
import ./rematch

with scenarios

const too_many =
  "You've hosted 100 games in the last 24 hours. Try again later, or ask a friend to host."

const too_many_waiting = "You have 10 games waiting for players. Begin or call off one first."

// The first of these people hosts each game.
fn begin_games(people: [TestClient], count: Int) {
  for _ in 0..count { _ = begun(people) }
}

// Asks to host a game, and returns the reason if that's refused.
fn refusal_to_host(person: TestClient) -> Text? {
  _ = person.send(Server.lobby.host(friday)) catch error { return error.message }
  none
}

test "someone who has hosted 100 games can't host another, even after a restart, but can play" {
  set_time_limit(2m)
  play(() => {
    (ann, bo) = (joined("ann"), joined("bo"))
    begin_games([copy ann, copy bo], 100)
    expect refusal_to_host(ann) == too_many
    kill()
    start([])
    expect refusal_to_host(ann) == too_many

    people = [copy bo, copy ann]
    id = begun(people, Setup { ..friday, rounds: 1 })
    write_all(people, id, [32, 19])
    expect duel_of(ann, id).is_over()
  })
}

type Person = ann | bo
type Event = hosts(Person) | asks_for_rematch(Person) | begins | calls_off | half_a_day | restart
type Events = List<Event> where it.size <= 16

// What someone who kept a list of the games would note of each.
data Noted { id: Text, host: Person, is_waiting: Bool, half_days_old: Int = 0 }

fn refusal_on_paper(noted: [Noted], host: Person) -> Text? {
  own = noted.filter(it => it.host == host)
  if own.count(it => it.half_days_old < 2) >= 100 { return too_many }
  if own.count(it => it.is_waiting) >= 10 { too_many_waiting } else { none }
}

// Ann starts one game short of the limit, and two short of the one on waiting games.
test "whatever has happened, a game is hosted just when a list of the games has room" (
  events: Events,
) {
  set_time_limit(5m)
  play(() => {
    people = [joined("ann"), joined("bo")]
    (ann, bo) = (people[0], people[1])
    var noted = List.filled_by(99, i => {
      is_waiting = i >= 91
      id = if is_waiting { ann.send(Server.lobby.host(friday)) } else { begun(people) }
      Noted { id, host: :ann, is_waiting }
    })

    var next_to_end = 0
    for event in events + [:hosts(:ann), :asks_for_rematch(:ann)] {
      match event {
        :hosts(host) | :asks_for_rematch(host) => {
          call = if event is :hosts(_) {
            Server.lobby.host(friday)
          } else {
            bo.send(Server.moves.resign(noted[next_to_end].id))
            next_to_end += 1
            Server.rematch.ask(noted[next_to_end - 1].id)
          }

          expected = refusal_on_paper(noted, host)
          id = people[Int(host)].send(call) catch error {
            expect expected == error.message
            continue
          }

          expect expected is none
          noted.push(Noted { id, host, is_waiting: true })
        }
        :begins | :calls_off => {
          last = noted.find_last_where(it => it.is_waiting) else continue
          (id, seat) = (copy noted[last].id, Int(noted[last].host))
          _ = people[1 - seat].send(Server.lobby.take_seat(code_of(people[seat], id)))
          if event is :begins {
            people[seat].send(beginning(people[seat], id))
            noted[last].is_waiting = false
          } else {
            people[seat].send(Server.lobby.call_off(id))
            _ = noted.remove(last)
          }
        }
        :half_a_day => {
          move_clock(12h)
          for edit game in noted { game.half_days_old += 1 }
        }
        :restart => {
          kill()
          start([])
        }
      }
    }
  })
}
