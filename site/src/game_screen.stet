// One game, for its players.
import ../../src/games
import ./layout { Shell }
import ./waiting_room { WaitingRoom }

view GameScreen(id: Text) at "/games/{id}" in Shell {
  live game = await Server.games.one(id)

  <title>{@game.setup.title}</title>
  <WaitingRoom game={@game}/>
}
