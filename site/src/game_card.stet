// A game that's waiting or in play, as the first screen lists it.
import ../../share/scoring
import ../../share/setup
import ../../src/games { GameView }
import ./claims
import ./game_views
import ./seating { Seating }
import ./status
import ./words

pub view GameCard(game_view: GameView) {
  live seats = Seating.of(game_view)

  <li class="card stack game-card" class.my-turn={game_views.is_my_turn(game_view)}>
    <div class="top">
      <h2><a href="/games/{game_view.id}">{game_view.setup.title}</a></h2>
      <span class="badge" class.primary={game_views.is_my_turn(game_view)}>
        if game_views.series_of(game_view) is some(series) {
          {status.headline(series, @seats)}
        } else {
          "Waiting for players"
        }
      </span>
    </div>
    <p class="small-line">
      <span>{setup.spell(game_view.setup.opening)}</span>
      if game_view.duel is some(duel) {
        for shown in claims.claims_of(duel) {
          <span class="tone-{shown.standing.name}">"{shown.pair.count}{shown.pair.digit}"</span>
        }
      }
    </p>
    <p class="muted progress">{progress(game_view, @seats)}</p>
  </li>
}

fn progress(game_view: GameView, seats: Seating) -> Text {
  series = game_views.series_of(game_view) else {
    seated = words.listed(List.filled_by(seats.names.size, seat => seats.who(seat)))
    return if game_view.setup.format is :whole_match { "A match · {seated}" } else { seated }
  }

  totals =
    List.filled_by(series.duel.seats, seat => "{seats.who(seat)} {scoring.total(series, seat)}")
  "{status.stage(series)} · {totals.join(", ")}"
}
