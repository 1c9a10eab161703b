import json
import server/scenarios { anonymous, kill, move_clock, start, wait }
import ../share/helpers { pair }
import ../share/setup { Pace, Setup }
import ./games
import ./helpers/people { joined }
import ./helpers/requests { beginning, begun, code_of, duel_of, gathered, writing }
import ./helpers/samples { friday }
import ./lobby
import ./main { at_once, play }

with scenarios

test "only the host begins, with two players or more, and only those whom they saw" {
  play(() => {
    (ann, bo) = (joined("ann"), joined("bo"))
    id = gathered([copy ann])
    alone = beginning(ann, id)
    expect ann.send(alone) fails e and e.message == "A game needs at least two players."
    _ = bo.send(Server.lobby.take_seat(code_of(ann, id)))
    expect ann.send(alone) fails e and e.message.starts_with("Someone has just come or gone.")
    expect ann.send(writing(id, 0, 32)) fails e and e.message == "The game hasn't begun yet."
    expect bo.send(beginning(bo, id)) fails e and e.kind is :forbidden
    ann.send(beginning(ann, id))
    expect duel_of(bo, id) == Duel { opening: [2, 7, 2], seats: 2, rounds: 3 }
  })
}

test "once a game has begun, nobody comes or goes, and it can't be restarted or called off" {
  play(() => {
    (ann, bo, cy) = (joined("ann"), joined("bo"), joined("cy"))
    id = begun([copy ann, copy bo])
    game_view = bo.send(Server.games.one(id))
    removing = Server.lobby.remove_player(id, game_view.players[1].id)
    for call in [beginning(ann, id), Server.lobby.call_off(id), removing] {
      expect ann.send(call) fails e and e.message == "The game has already begun."
    }

    expect bo.send(Server.lobby.leave(id)) fails e and e.message == "The game has already begun."
    expect cy.send(Server.lobby.take_seat(game_view.code)) fails e and e.kind is :not_found
    expect bo.send(Server.lobby.invitation(game_view.code)).game_id == id
  })
}

test "each bad move is refused with its reason, and leaves the line as it was" {
  play(() => {
    (ann, bo) = (joined("ann"), joined("bo"))
    id = begun([copy ann, copy bo], Setup { ..friday, rounds: 1 })
    ann.send(writing(id, 0, 32))
    expect ann.send(writing(id, 1, 17)) fails e and e.message == "It isn't your turn."
    expect bo.send(writing(id, 0, 17)) fails e and e.message.starts_with("The game has moved on")
    expect bo.send(writing(id, 1, 32)) fails e and e.message.starts_with("That pair is already")
    expect joined("mal").send(writing(id, 1, 17)) fails e and e.kind is :not_found
    expect anonymous().send(writing(id, 1, 17)) fails e and e.kind is :signed_out
    bo.send(writing(id, 1, 17))
    expect bo.send(writing(id, 2, 44)) fails e and e.message == "The game is over."
    expect duel_of(ann, id).line().pairs == [pair(32), pair(17)]
  })
}

// Bo ends the first round and leads the second, so it's still his turn after the first one lands.
test "of several moves that are sent at once against one line, just one is written" (_order: u32) {
  play(() => {
    (ann, bo) = (joined("ann"), joined("bo"))
    id = begun([copy ann, copy bo])
    ann.send(writing(id, 0, 32))
    senders = [copy bo, copy ann, copy bo, copy bo]
    replies = at_once(4, i => senders[i].post_call(writing(id, 1, 41 + i)))
    [written] = List.filled_by(4, i => i).filter(i => replies[i].status() == 200)
      else panic("just one move is accepted")
    expect written != 1 and duel_of(ann, id).line().pairs == [pair(32), pair(41 + written)]
  })
}

test "a move is written once, even if the server crashes or its disk fails" {
  play(() => {
    (ann, bo) = (joined("ann"), joined("bo"))
    id = begun([copy ann, copy bo])
    same_call = ann.with_header("idempotency-key", "first-move")
    _ = simulate(() => same_call.post_call(writing(id, 0, 32)))
    same_call.send(writing(id, 0, 32))
    kill()
    start([])
    expect duel_of(bo, id).line().pairs == [pair(32)]
  })
}

test "a rival may skip a player once their time is up, even after a restart" {
  play(() => {
    people = ["ann", "bo", "cy"].map(name => joined(name))
    (id, ann, bo, cy) = (begun(people), people[0], people[1], people[2])
    wait(110s)
    expect bo.send(Server.moves.skip(id, 0)) fails e and e.message == "Their time isn't up yet."
    kill()
    start([])
    wait(11s)
    expect ann.send(Server.moves.skip(id, 0)) fails e and e.kind is :forbidden
    cy.send(Server.moves.skip(id, 0))

    // Neither a second press nor a fresh one skips Bo, and Ann's late move is refused.
    expect cy.send(Server.moves.skip(id, 0)) fails e and e.message.starts_with("The game has moved")
    expect cy.send(Server.moves.skip(id, 1)) fails e and e.message == "Their time isn't up yet."
    expect ann.send(writing(id, 0, 32)) fails e and e.message.starts_with("The game has moved")
    expect duel_of(ann, id).turns == [:skipped]
  })
}

// The rules and the code read a pace's limit from one table, so no proof would notice a slip in it.
test "each pace gives a player the time that it names" {
  play(() => {
    (pace, limit) = each((Pace.brisk, 2m), (Pace.steady, 1h), (Pace.leisurely, 24h))
    (ann, bo) = (joined("ann"), joined("bo"))
    id = begun([ann, copy bo], Setup { ..friday, pace })
    move_clock(limit - 1s)
    expect bo.send(Server.moves.skip(id, 0)) fails e and e.message == "Their time isn't up yet."
    move_clock(1s)
    bo.send(Server.moves.skip(id, 0))
  })
}

test "a pair that isn't two single digits is refused" {
  play(() => {
    ann = joined("ann")
    id = begun([copy ann, joined("bo")])
    (count, digit) = each((9, 0), (10, 0), (9, 10), (-1, 0), (9, -1))
    sent =
      json.fill(`{"id": ?, "turns_seen": 0, "pair": {"count": ?, "digit": ?}}`, id, count, digit)
    reply = ann.post("/_calls/moves/write", sent)
    is_pair = (count, digit) == (9, 0)
    expect reply.status() == if is_pair { 200 } else { 400 }
    expect duel_of(ann, id).line().pairs == if is_pair { [pair(90)] } else { [] }
  })
}

test "a late player who writes before being skipped keeps their turn" {
  play(() => {
    (ann, bo) = (joined("ann"), joined("bo"))
    id = begun([copy ann, copy bo])
    wait(48h)
    ann.send(writing(id, 0, 32))
    expect bo.send(Server.moves.skip(id, 0)) fails e and e.message.starts_with("The game has moved")
    expect duel_of(ann, id).turns == [:wrote(pair(32))]
  })
}

test "a player who resigns is out, and doesn't give the player to move more time" {
  play(() => {
    people = ["ann", "bo", "cy"].map(name => joined(name))
    (id, ann, bo, cy) = (begun(people), people[0], people[1], people[2])
    wait(3m)
    bo.send(Server.moves.resign(id))
    expect bo.send(Server.moves.resign(id)) fails e and e.message == "You've already resigned."
    expect bo.send(Server.moves.skip(id, 0)) fails e and e.kind is :forbidden
    cy.send(Server.moves.skip(id, 0))
    expect bo.send(writing(id, 2, 32)) fails e and e.message == "It isn't your turn."
    ann.send(Server.moves.resign(id))
    expect cy.send(Server.moves.resign(id)) fails e and e.message == "The game is over."
  })
}

test "a game that begins as friends come and go has just the players that its host saw" (
  _order: u32,
) {
  play(() => {
    (ann, bo, cy, di) = (joined("ann"), joined("bo"), joined("cy"), joined("di"))
    id = gathered([copy ann, copy bo, copy cy])
    (begin, sit) = (beginning(ann, id), Server.lobby.take_seat(code_of(ann, id)))
    replies = at_once(3, i => match i {
      0 => ann.post_call(begin)
      1 => cy.post_call(Server.lobby.leave(id))
      else => di.post_call(sit)
    })

    game_view = ann.send(Server.games.one(id))
    (names, statuses) = (game_view.players.map(it => it.name), replies.map(reply => reply.status()))
    if game_view.duel is some(first) {
      expect statuses == [200, 400, 404] and names == ["ann", "bo", "cy"] and first.seats == 3
    } else {
      expect statuses == [400, 200, 200] and names == ["ann", "bo", "di"]
    }
  })
}
