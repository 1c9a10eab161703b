// A game that has begun.
import ../../share/duel { Duel }
import ../../share/line { Pair }
import ../../share/setup { Digit }
import ./composer { Choice, Composer }
import ./line_board { LineBoard }
import ./seating { Seating }
import ./standings { Standings }

// `children` are the controls beside the headline.
pub view GameBoard(title: Str, game: Duel, seats: Seating, on.write: Pair, children: view()) {
  live is_playing = not game.is_over() and not game.resigned.has(seats.my_seat)
  var choice = Choice {}

  // Two digits and then Enter write a pair.
  action type_digit(typed: Digit) {
    restart if running

    @choice.type_digit(typed)
    await next_draw()
    if @choice.pair() is not none { Window.focus("write") }
  }

  <div
    class="game"
    on.keydown={
      if event.in_text_field or event.ctrl or event.meta or event.alt { return }
      if Digit.of(event.key.to_int() else return) is some(typed) { type_digit(typed) }
    }
  >
    <header>
      <hgroup>
        <p class="eyebrow">
          if game.is_over() {
            "{title} · Game over"
          } else {
            "{title} · Round {seating.round_number(game)} of {game.rounds}"
          }
        </p>
        <h1 aria-live="polite">{seats.headline(game)}</h1>
      </hgroup>
      <div class="row">children()</div>
    </header>
    <div class="stack play">
      <LineBoard game={game} seats={seats} choice={@choice}/>
      if @is_playing {
        <Composer game={game} seats={seats} choice={edit @choice} on.write={await on.write(value)}/>
      }
    </div>
    <aside class="stack">
      <Standings game={game} seats={seats}/>
    </aside>
  </div>
}
