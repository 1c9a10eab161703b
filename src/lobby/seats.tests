// Scenes of who gets a seat, and who can take one away.
import test_tabs
import server/scenarios
import ../games
import ../helpers/people { joined }
import ../helpers/requests { code_of, gathered, player_id }
import ../main { at_once, play }

with scenarios

test "only the host removes a player or calls the game off" with test_tabs {
  play(() => {
    (ann, bo) = (joined("ann"), joined("bo"))
    id = gathered([copy ann, copy bo, joined("cy")])
    (code, ann_id, cy_id) = (code_of(ann, id), player_id(ann, id, 0), player_id(ann, id, 2))
    expect bo.send(Server.lobby.remove_player(id, cy_id)) fails e and e.kind is :forbidden
    expect bo.send(Server.lobby.call_off(id)) fails e and e.kind is :forbidden
    expect ann.send(Server.lobby.leave(id)) fails e and e.message == host_cannot_leave
    expect ann.send(Server.lobby.remove_player(id, ann_id)) fails e
      and e.message == host_cannot_leave

    host = ann.open_tab("/games/{id}")
    host.click("Call off")
    host.click("Call it off")
    expect host.address() == "/" and bo.send(Server.games.mine()).is_empty()
    expect bo.send(Server.lobby.invitation(code)) fails e and e.kind is :not_found
  })
}

test "seven friends race for five seats, and nobody gets two" (_order: u32) {
  play(() => {
    ann = joined("ann")
    id = gathered([copy ann])
    sitting = Server.lobby.take_seat(code_of(ann, id))
    friends = List.filled_by(7, i => joined("friend{i}"))
    replies = at_once(14, i => friends[i / 2].post_call(sitting))
    expect replies.count(reply => reply.status() == 200) == 10
    expect replies.count(reply => reply.contains("All 6 seats are taken.")) == 4
    expect Set.of(ann.send(Server.games.one(id)).players.map(player => player.name)).size == 6
  })
}
