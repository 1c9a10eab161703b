// Scenes of how the server plays a match. Every line here begins 2 7 2.
import server/scenarios { kill, move_clock, start }
import ../share/duel { Duel }
import ../share/helpers { pair }
import ./games
import ./helpers/people { joined }
import ./helpers/requests { begun, duel_of, duels_of, write_all, writing }
import ./helpers/samples { match_with }
import ./main { at_once, play }
import ./moves

with scenarios

const fresh_second = Duel { opening: [2, 7, 2], seats: 2, rounds: 1, lead: 1 }

test "of two skips that end a game at once, one is taken, and the next game has a full clock" (
  _order: u32,
) {
  play(() => {
    (ann, bo) = (joined("ann"), joined("bo"))
    id = begun([copy ann, copy bo], match_with(1))
    ann.send(writing(id, 0, 32))
    move_clock(2m)
    replies = at_once(2, _ => ann.post_call(Server.moves.skip(id, 1, 0)))
    expect replies.map(reply => reply.status()).sorted() == [200, 400]
    expect duels_of(bo, id).size == 2 and duel_of(bo, id) == fresh_second
    expect bo.send(Server.games.one(id)).time_left > 119s
  })
}

test "a pair or a skip from an earlier game is refused, even with the right number of turns" {
  play(() => {
    (ann, bo) = (joined("ann"), joined("bo"))
    id = begun([copy ann, copy bo], match_with(1))
    write_all([copy ann, copy bo], id, [32, 14])
    move_clock(2m)
    (turns_seen, games_seen) = (each(0, 1), each(0, -1, 2))
    expect bo.send(writing(id, turns_seen, 27, games_seen: games_seen)) fails e
      and e.message.starts_with("The game has moved on")
    expect ann.send(Server.moves.skip(id, turns_seen, games_seen)) fails e
      and e.message.starts_with("The game has moved on")
    expect duel_of(ann, id) == fresh_second
  })
}

test "a game's last move and the next game are saved together, even if the server crashes" {
  play(() => {
    (ann, bo) = (joined("ann"), joined("bo"))
    id = begun([copy ann, copy bo], match_with(1))
    ann.send(writing(id, 0, 32))
    same_call = bo.with_header("idempotency-key", "last-move")
    _ = simulate(() => same_call.post_call(writing(id, 1, 14)))
    expect duels_of(ann, id).count(duel => not duel.is_over()) == 1
    same_call.send(writing(id, 1, 14))
    kill()
    start([])
    expect duels_of(ann, id).map(duel => duel.line().pairs) == [[pair(32), pair(14)], []]
  })
}
