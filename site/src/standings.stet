// Each player's score, and how many of their claims are true just now. A match adds their total.
import icons { Icon }
import ../../share/scoring
import ../../share/series { Series }
import ./claims
import ./player_name { PlayerAvatar }
import ./seating { Seating }
import ./status

pub view Standings(series: Series, to_move: Int?, seats: Seating) {
  live true_claims = claims.claims_of(series.duel).filter(it => it.standing is :exact)
  live winners = scoring.winners(series)

  <section
    id="scores"
    class="card standings"
    class.in-match={series.is_match()}
    aria-label="Scores"
  >
    if series.is_match() {
      <p class="legend muted">
        <b>{status.game_number(series)}</b><span>"Points"</span><span>"Total"</span>
      </p>
    }
    <ul>
      for seat, name in seats.names key seat {
        <li class.to-move={to_move == seat} class.winner={@winners.has(seat)}>
          <PlayerAvatar name={name}/>
          <div>
            <span class="name">{seats.who(seat)}</span>
            <small class="muted">
              if series.duel.resigned.has(seat) {
                "Resigned"
              } else {
                {@true_claims.count(it => it.seat == seat).with_noun("true claim", "true claims")}
              }
            </small>
          </div>
          if @winners.has(seat) {
            <span class="trophy" role="img" aria-label="{name} won">
              <Icon name={icons.trophy}/>
            </span>
          }
          <b class="score">"{scoring.score(series.duel, seat)}"</b>
          <span class="sr-only">"points"</span>
          if series.is_match() {
            <b class="total">"{scoring.total(series, seat)}"</b>
            <span class="sr-only">"in total"</span>
          }
        </li>
      }
    </ul>
  </section>
}
