// One game, for its players.
import icons { Icon }
import router
import ../../share/direction
import ../../src/games
import ../../src/moves
import ../../src/rematch
import ./game_board { GameBoard }
import ./layout { LiveLayout }
import ./seating { Seating }
import ./turn_clock
import ./turn_controls { TurnControls }
import ./waiting_room { WaitingRoom }

view GameScreen(id: Text) at "/games/{id}" in LiveLayout {
  live game = await Server.games.one(id)
  live seats = Seating.of(@game)
  live clock = turn_clock.countdown(@game)

  fn play_again() {
    match await Server.rematch.ask(id) {
      :seat(game_id) => router.push("/games/{game_id}")
      :invitation(code) => router.push("/join/{code}")
    }
  }

  if seating.series_of(@game) is some(played) {
    <title>"{@seats.headline(played)} · {@game.setup.title}"</title>
    <GameBoard
      title={direction.contained(@game.setup.title)}
      played={played}
      seats={@seats}
      time_left={@clock.time_left}
      on.write={await Server.moves.write(id, played.duel.turns.size, value, played.earlier.size)}
    >
      if not played.is_over() {
        <TurnControls
          key={id}
          game={@game}
          current={played.duel}
          seats={@seats}
          time_left={@clock.time_left}
        />
      } else if @game.rematch is :closed {
        <p class="muted">"The rematch has no seat for you."</p>
      } else {
        // A form shows a refusal under its button, and not at the foot of the window.
        <form class="rematch" on.submit={await play_again()}>
          <button class="primary">
            <Icon name={icons.repeat}/>
            if @game.rematch is :open { "Join the rematch" } else { "Rematch" }
          </button>
        </form>
      }
    </GameBoard>
  } else {
    <title>{@game.setup.title}</title>
    <WaitingRoom game={@game}/>
  }
}
