// Scenes of the two limits on the games that one account hosts: 100 a day, and 10 waiting.
import test_tabs { css }
import server/scenarios { TestClient, becomes_true, checkpoint, kill, move_clock, start, wait }
import ../games
import ../helpers/people { joined }
import ../helpers/requests {
  beginning, begun, code_of, duel_of, duels_of, finished_game, gathered, seated_in_rematch,
  write_all,
}
import ../helpers/samples { friday, match_with }
import ../main { at_once, play }
import ../moves
import ../rematch

with scenarios

const too_many =
  "You've hosted 100 games in the last 24 hours. Try again later, or ask a friend to host."

const too_many_waiting = "You have 10 games waiting for players. Begin or call off one first."

// The first of these people hosts each game.
fn begin_games(people: [TestClient], count: Int) {
  for _ in 0..count { _ = begun(people) }
}

// Asks to host a game, and returns the reason if that's refused.
fn refusal_to_host(person: TestClient) -> Text? {
  _ = person.send(Server.lobby.host(friday)) catch error { return error.message }
  none
}

test "someone who has hosted 100 games can't host another, even after a restart, but can play" {
  set_time_limit(2m)
  play(() => {
    (ann, bo) = (joined("ann"), joined("bo"))
    begin_games([copy ann, copy bo], 100)
    expect refusal_to_host(ann) == too_many
    kill()
    start([])
    expect refusal_to_host(ann) == too_many

    people = [copy bo, copy ann]
    id = begun(people, Setup { ..friday, rounds: 1 })
    write_all(people, id, [32, 19])
    expect duel_of(ann, id).is_over()
  })
}

test "a match counts as one game, and the limit doesn't stop its later games" {
  set_time_limit(2m)
  play(() => {
    people = ["ann", "bo", "cy"].map(name => joined(name))
    begin_games(people[..2], 99)
    id = begun(people, match_with(1))
    for _ in 0..3 {
      expect refusal_to_host(people[0]) == too_many
      write_all(people, id, [32, 14, 27])
    }

    expect duels_of(people[0], id).map(duel => duel.is_over()) == [true, true, true]
  })
}

test "a match leaves as much room as a game does, under either limit" {
  set_time_limit(2m)
  play(() => {
    people = ["ann", "bo", "cy"].map(name => joined(name))
    id = begun(people, match_with(1))
    write_all(people, id, [32, 14, 27, 32, 14, 27])
    (begun_count, expected) = each((89, too_many), (0, too_many_waiting))
    begin_games(people[..2], begun_count)
    for _ in 0..10 { _ = gathered(people, match_with(1)) }
    expect refusal_to_host(people[0]) == expected
    write_all(people, id, [32, 14, 27])
  })
}

// `since` is the server's date as `checkpoint` gives it, in milliseconds.
fn set_clock(since: Int, passed: Duration) {
  move_clock(passed - Duration.from_ms(checkpoint().at - since))
}

test "each game stops counting when it's 24 hours old" {
  set_time_limit(2m)
  play(() => {
    people = [joined("ann"), joined("bo")]
    ann = people[0]
    begin_games(people, 1)
    monday_at_nine = checkpoint().at
    set_clock(monday_at_nine, 1h)
    begin_games(people, 1)
    monday_at_ten = checkpoint().at
    begin_games(people, 98)

    set_clock(monday_at_nine, 24h - 1s)
    expect refusal_to_host(ann) == too_many
    set_clock(monday_at_nine, 24h)
    expect refusal_to_host(ann) is none
    expect refusal_to_host(ann) == too_many
    set_clock(monday_at_ten, 24h)
    expect refusal_to_host(ann) is none
  })
}

test "a correction is accepted at the limit, and the game still counts from when it was hosted" {
  set_time_limit(2m)
  play(() => {
    people = [joined("ann"), joined("bo")]
    ann = people[0]
    id = gathered([copy ann])
    monday_at_nine = checkpoint().at
    set_clock(monday_at_nine, 1h)
    begin_games(people, 99)
    set_clock(monday_at_nine, 2h)
    expect refusal_to_host(ann) == too_many
    ann.send(Server.lobby.change_settings(id, friday, match_with(1)))

    set_clock(monday_at_nine, 24h - 1s)
    expect refusal_to_host(ann) == too_many
    set_clock(monday_at_nine, 24h)
    expect refusal_to_host(ann) is none
    expect refusal_to_host(ann) == too_many
  })
}

test "nobody hosts more than ten games that are waiting" {
  play(() => {
    (ann, bo) = (joined("ann"), joined("bo"))

    // Neither a game that has begun nor someone else's counts toward the limit.
    _ = (begun([copy ann, copy bo]), gathered([copy bo, copy ann]))
    for _ in 0..10 { _ = ann.send(Server.lobby.host(friday)) }
    expect ann.send(Server.lobby.host(friday)) fails e and e.message == too_many_waiting
    _ = bo.send(Server.lobby.host(friday))
  })
}

test "a correction is accepted when ten games are waiting" {
  play(() => {
    ann = joined("ann")
    ids = List.filled_by(10, _ => gathered([copy ann]))
    ann.send(Server.lobby.change_settings(ids[0], friday, match_with(1)))
    expect refusal_to_host(ann) == too_many_waiting
  })
}

test "beginning a game makes no room, and calling one off makes room for one" {
  set_time_limit(2m)
  play(() => {
    people = [joined("ann"), joined("bo")]
    ann = people[0]
    begin_games(people, 98)
    (first, second) = (gathered(people), gathered(people))
    ann.send(beginning(ann, first))
    expect refusal_to_host(ann) == too_many
    ann.send(Server.lobby.call_off(second))
    expect refusal_to_host(ann) is none
    expect refusal_to_host(ann) == too_many
  })
}

test "the page says why a game or a rematch is refused, and a friend can host it" with test_tabs {
  set_time_limit(2m)
  play(() => {
    people = [joined("ann"), joined("bo")]
    id = finished_game(people)
    begin_games(people, 99)
    (ann, bo) = (people[0].open_tab("/new"), people[1].open_tab("/games/{id}"))
    ann.click("Create the game")
    expect ann.has_text(css("form"), too_many) and ann.address() == "/new"

    ann.visit("/games/{id}")
    ann.click("Rematch")
    wait(5s)
    expect ann.has_text(css(".game > header"), too_many)
    expect bo.is_visible("Rematch") and not bo.is_visible("Join the rematch")

    bo.click("Rematch")
    expect becomes_true(5s, () => ann.is_visible("Join the rematch"))
    ann.click("Join the rematch")
    expect not ann.has_text(css("body"), too_many)
    expect ann.address() == bo.address() and ann.texts(css(".seats .name")) == ["bo", "ann"]
  })
}

test "of a game and a rematch that are asked for at once, just one is the hundredth" (_order: u32) {
  set_time_limit(5m)
  play(() => {
    people = [joined("ann"), joined("bo")]
    id = finished_game(people)
    begin_games(people, 98)
    replies = at_once(2, i => {
      if i == 0 { return people[0].post_call(Server.lobby.host(friday)) }
      people[0].post_call(Server.rematch.ask(id))
    })

    expect replies.count(reply => reply.status() == 200) == 1
    expect replies.count(reply => reply.contains(too_many)) == 1
    expect people[0].send(Server.games.mine()).count(it => it.duel is none) == 1
  })
}

test "the limit on waiting games stays, and is given only if the daily one doesn't apply" {
  set_time_limit(2m)
  play(() => {
    people = [joined("ann"), joined("bo")]
    (begun_count, expected) = each((90, too_many), (89, too_many_waiting))
    begin_games(people, begun_count)
    for _ in 0..10 { expect refusal_to_host(people[0]) is none }
    expect refusal_to_host(people[0]) == expected
  })
}

type Person = ann | bo
type Event = hosts(Person) | asks_for_rematch(Person) | begins | calls_off | half_a_day | restart
type Events = List<Event> where it.size <= 16

// What someone who kept a list of the games would note of each.
data Noted { id: Text, host: Person, is_waiting: Bool, half_days_old: Int = 0 }

fn refusal_on_paper(noted: [Noted], host: Person) -> Text? {
  own = noted.filter(it => it.host == host)
  if own.count(it => it.half_days_old < 2) >= 100 { return too_many }
  if own.count(it => it.is_waiting) >= 10 { too_many_waiting } else { none }
}

// Ann starts one game short of the limit, and two short of the one on waiting games.
test "whatever has happened, a game is hosted just when a list of the games has room" (
  events: Events,
) {
  set_time_limit(5m)
  play(() => {
    people = [joined("ann"), joined("bo")]
    (ann, bo) = (people[0], people[1])
    var noted = List.filled_by(99, i => {
      is_waiting = i >= 91
      id = if is_waiting { ann.send(Server.lobby.host(friday)) } else { begun(people) }
      Noted { id, host: :ann, is_waiting }
    })

    var next_to_end = 0
    for event in events + [:hosts(:ann), :asks_for_rematch(:ann)] {
      match event {
        :hosts(host) | :asks_for_rematch(host) => {
          if event is :asks_for_rematch(_) {
            bo.send(Server.moves.resign(noted[next_to_end].id))
            next_to_end += 1
          }

          expected = refusal_on_paper(noted, host)
          id = {
            if event is :hosts(_) {
              people[Int(host)].send(Server.lobby.host(friday))
            } else {
              seated_in_rematch(people[Int(host)], noted[next_to_end - 1].id)
            }
          } catch error {
            expect expected == error.message
            continue
          }

          expect expected is none
          noted.push(Noted { id, host, is_waiting: true })
        }
        :begins | :calls_off => {
          last = noted.find_last_where(it => it.is_waiting) else continue
          (id, seat) = (copy noted[last].id, Int(noted[last].host))
          _ = people[1 - seat].send(Server.lobby.take_seat(code_of(people[seat], id)))
          if event is :begins {
            people[seat].send(beginning(people[seat], id))
            noted[last].is_waiting = false
          } else {
            people[seat].send(Server.lobby.call_off(id))
            _ = noted.remove(last)
          }
        }
        :half_a_day => {
          move_clock(12h)
          for edit note in noted { note.half_days_old += 1 }
        }
        :restart => {
          kill()
          start([])
        }
      }
    }
  })
}
