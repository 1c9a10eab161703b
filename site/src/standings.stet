// Each player's score, and how many of their claims are true just now.
import icons { Icon }
import ../../share/duel { Duel }
import ../../share/scoring
import ../../share/series { Series }
import ./claims
import ./player_avatar { PlayerAvatar }
import ./seating { Seating }

pub view Standings(game: Duel, seats: Seating) {
  live true_claims = claims.claims_of(game).filter(it => it.standing is :exact)
  live winners = scoring.winners(Series.of_one(game))

  <section id="scores" class="card standings" aria-label="Scores">
    <ul>
      for seat, name in seats.names key seat {
        <li class.to-move={game.seat_to_move() == seat} class.winner={@winners.has(seat)}>
          <PlayerAvatar name={name}/>
          <div>
            <span class="name">{seats.who(seat)}</span>
            <small class="muted">
              if game.resigned.has(seat) {
                "Resigned"
              } else {
                {@true_claims.count(it => it.seat == seat).with_noun("true claim", "true claims")}
              }
            </small>
          </div>
          if @winners.has(seat) {
            <span class="trophy" role="img" aria-label="{name} won">
              <Icon name={icons.trophy}/>
            </span>
          }
          <b class="score">"{scoring.score(game, seat)}"</b>
          <span class="sr-only">"points"</span>
        </li>
      }
    </ul>
  </section>
}
