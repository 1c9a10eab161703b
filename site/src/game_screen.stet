// One game, for its players.
import icons { Icon }
import router
import ../../share/direction
import ../../src/games
import ../../src/moves
import ../../src/rematch
import ./game_board { GameBoard }
import ./game_views
import ./layout { LiveLayout }
import ./seating { Seating }
import ./status
import ./turn_clock
import ./turn_controls { TurnControls }
import ./waiting_room { WaitingRoom }

view GameScreen(id: Text) at "/games/{id}" in LiveLayout {
  live game_view = await Server.games.one(id)
  live seats = Seating.of(@game_view)
  live clock = turn_clock.countdown(@game_view)

  fn play_again() {
    match await Server.rematch.ask(id) {
      :seat(game_id) => router.push("/games/{game_id}")
      :invitation(code) => router.push("/join/{code}")
    }
  }

  if game_views.series_of(@game_view) is some(series) {
    <title>"{status.headline(series, @seats)} · {@game_view.setup.title}"</title>
    <GameBoard
      title={direction.contained(@game_view.setup.title)}
      series={series}
      seats={@seats}
      time_left={@clock.time_left}
      on.write={await Server.moves.write(id, series.duel.turns.size, value, series.earlier.size)}
    >
      if not series.is_over() {
        <TurnControls
          key={id}
          id={id}
          title={@game_view.setup.title}
          series={series}
          seats={@seats}
          time_left={@clock.time_left}
        />
      } else if @game_view.rematch is :closed {
        <p class="muted">"The rematch has no seat for you."</p>
      } else {
        // A form shows a refusal under its button, and not at the foot of the window.
        <form class="rematch" on.submit={await play_again()}>
          <button class="primary">
            <Icon name={icons.repeat}/>
            if @game_view.rematch is :open { "Join the rematch" } else { "Rematch" }
          </button>
        </form>
      }
    </GameBoard>
  } else {
    <title>{@game_view.setup.title}</title>
    <WaitingRoom game_view={@game_view}/>
  }
}
