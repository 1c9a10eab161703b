// One game, for its players.
import ../../src/games
import ../../src/moves
import ./game_board { GameBoard }
import ./layout { Shell }
import ./seating { Seating }
import ./turn_controls { TurnControls }
import ./waiting_room { WaitingRoom }

view GameScreen(id: Text) at "/games/{id}" in Shell {
  live game = await Server.games.one(id)
  live seats = Seating.of(@game)

  if @game.duel is some(current) {
    <title>"{@seats.headline(current)} · {@game.setup.title}"</title>
    <GameBoard
      title={@game.setup.title}
      game={current}
      seats={@seats}
      on.write={await Server.moves.write(id, current.turns.size, value)}
    >
      if not current.is_over() {
        <TurnControls key={id} game={@game} current={current} seats={@seats}/>
      }
    </GameBoard>
  } else {
    <title>{@game.setup.title}</title>
    <WaitingRoom game={@game}/>
  }
}
