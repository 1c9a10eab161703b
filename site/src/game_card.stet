// A game that's waiting or in play, as the first screen lists it.
import ../../share/scoring
import ../../src/games { GameView }
import ./claims
import ./seating { Seating }
import ../../share/setup

pub fn is_my_turn(game: GameView) -> Bool { game.duel?.seat_to_move() == game.my_seat }

pub view GameCard(game: GameView) {
  live seats = Seating.of(game)

  <li class="card stack game-card" class.my-turn={is_my_turn(game)}>
    <div class="top">
      <h2><a href="/games/{game.id}">{game.setup.title}</a></h2>
      <span class="badge" class.primary={is_my_turn(game)}>
        if seating.series_of(game) is some(played) {
          {@seats.headline(played)}
        } else {
          "Waiting for players"
        }
      </span>
    </div>
    <p class="small-line">
      <span>{setup.spell(game.setup.opening)}</span>
      if game.duel is some(current) {
        for shown in claims.claims_of(current) {
          <span class="tone-{shown.standing.name}">"{shown.pair.count}{shown.pair.digit}"</span>
        }
      }
    </p>
    <p class="muted progress">{progress(game, @seats)}</p>
  </li>
}

fn progress(game: GameView, seats: Seating) -> Text {
  played = seating.series_of(game) else {
    seated = seating.listed(List.filled_by(seats.names.size, seat => seats.who(seat)))
    return if game.setup.format is :whole_match { "A match · {seated}" } else { seated }
  }

  totals =
    List.filled_by(played.duel.seats, seat => "{seats.who(seat)} {scoring.total(played, seat)}")
  "{seating.stage(played)} · {totals.join(", ")}"
}
