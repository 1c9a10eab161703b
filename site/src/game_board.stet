// A game that has begun.
import ../../share/duel { Duel }
import ./line_board { LineBoard }
import ./seating { Seating }
import ./standings { Standings }

pub view GameBoard(title: Str, game: Duel, seats: Seating) {
  <div class="game">
    <header>
      <hgroup>
        <p class="eyebrow">
          if game.is_over() {
            "{title} · Game over"
          } else {
            "{title} · Round {seating.round_number(game)} of {game.rounds}"
          }
        </p>
        <h1 aria-live="polite">{seats.headline(game)}</h1>
      </hgroup>
    </header>
    <div class="stack play">
      <LineBoard game={game} seats={seats}/>
    </div>
    <aside class="stack">
      <Standings game={game} seats={seats}/>
    </aside>
  </div>
}
