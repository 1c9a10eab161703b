// Sets up games and looks at them by calling the server, with no page.
import calls { ExportCall }
import server/scenarios { TestClient }
import ../../share/duel { Duel }
import ../../share/helpers { pair }
import ../../share/setup { Setup }
import ../games
import ../lobby
import ../moves
import ../rematch
import ./samples { as_hosted, friday, saturday }

// Has the first of these people host a game and the rest take seats, and returns its id.
pub fn gathered(people: [TestClient], chosen: Setup = friday) -> Text {
  id = people[0].send(Server.lobby.host(chosen))
  for guest in people[1..] {
    _ = guest.send(Server.lobby.take_seat(code_of(people[0], id)))
  }

  id
}

// Begins a game between these people, of whom the first is the host, and returns its id.
pub fn begun(people: [TestClient], chosen: Setup = friday) -> Text {
  id = gathered(people, chosen)
  people[0].send(beginning(people[0], id))
  id
}

// Has whoever is to move write each of these pairs.
pub fn write_all(people: [TestClient], id: Str, pairs: [Int]) {
  for written in pairs {
    game_view = people[0].send(Server.games.one(id))
    duel = game_view.duel else panic("the game hasn't begun")
    seat = duel.seat_to_move() else panic("the game is over")
    people[seat].send(writing(id, duel.turns.size, written, games_seen: game_view.earlier.size))
  }
}

// Returns the id of a game that everyone but its host has resigned from.
pub fn finished_game(people: [TestClient], chosen: Setup = friday) -> Text {
  id = begun(people, chosen)
  for guest in people[1..] { guest.send(Server.moves.resign(id)) }
  id
}

// Has this player ask for a rematch of this game, and returns the id of the one they're seated in.
pub fn seated_in_rematch(player: TestClient, id: Str) -> Text {
  :seat(again) = player.send(Server.rematch.ask(id)) else panic("they only got its invitation")
  again
}

// A name that ends in -ing returns a call, for a test to send as it likes.
pub fn beginning(viewer: TestClient, id: Str) -> ExportCall<()> {
  Server.moves.begin(id, viewer.send(Server.games.one(id)).players.map(player => player.id))
}

pub fn writing(id: Str, turns_seen: Int, written: Int, games_seen: Int = 0) -> ExportCall<()> {
  Server.moves.write(id, turns_seen, pair(written), games_seen)
}

pub fn correcting(id: Str, chosen: Setup = saturday) -> ExportCall<()> {
  Server.lobby.change_settings(id, as_hosted, chosen)
}

pub fn code_of(player: TestClient, id: Str) -> Text { player.send(Server.games.one(id)).code }

pub fn player_id(player: TestClient, id: Str, seat: Int) -> Text {
  player.send(Server.games.one(id)).players[seat].id
}

pub fn setup_of(player: TestClient, id: Str) -> Setup { player.send(Server.games.one(id)).setup }

pub fn duel_of(player: TestClient, id: Str) -> Duel {
  player.send(Server.games.one(id)).duel else panic("the game hasn't begun")
}

pub fn duels_of(player: TestClient, id: Str) -> List<Duel> {
  player.send(Server.games.one(id)).earlier + [duel_of(player, id)]
}
