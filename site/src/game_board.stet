// A game or a match that has begun.
import ../../share/line { Pair }
import ../../share/series { Series }
import ../../share/setup { Digit }
import ./composer { Choice, Composer }
import ./history { History }
import ./line_board { LineBoard }
import ./replay { Position }
import ./replay_controls { ReplayButtons, ReplayNotice, ReplaySlider }
import ./score_sheet { MatchSheet, ScoreSheet }
import ./scrolling
import ./seating { Seating }
import ./standings { Standings }
import ./status

// `children` are the controls beside the headline. A practice game has no `time_left`.
pub view GameBoard(
  title: Str,
  series: Series,
  seats: Seating,
  time_left: Duration? = none,
  on.write: Pair,
  children: view(),
) {
  var choice = Choice {}
  var position = Position {}

  // `series` is always up to date. `shown` is the same, unless the player has stepped back from it.
  live shown = replay.step_at(series, @position)
  live is_playing = @position.earlier_game is none
    and not series.duel.is_over()
    and not series.duel.resigned.has(seats.my_seat)

  // The page is still scrolled to wherever "Begin the game", "New line" or the last "Write it" was.
  task open_game {
    restart on series.earlier.size

    @choice = Choice {}
    if @position.earlier_game is none { scrolling.to_new_game() }
  }

  fn go_to_game(chosen: Size) {
    @position = Position.at_end_of(series, chosen)
    scrolling.to_chosen_game(replay.can_replay(series.duel_at(chosen)))
  }

  // Two digits and then Enter write a pair, so the focus can't stay on another button.
  fn type_digit(typed: Digit) {
    @choice.type_digit(typed)
    Window.focus("write")
  }

  <div
    class="game"
    on.keydown={
      if not @is_playing or event.ctrl or event.meta or event.alt { return }
      if Digit.of(event.key.to_int() else return) is some(typed) { type_digit(typed) }
    }
  >
    <header id="headline">
      <hgroup>
        <p class="eyebrow">"{title} · {status.stage(series)}"</p>
        <h1 aria-live="polite">{status.headline(series, seats)}</h1>
      </hgroup>
      <div class="row">children()</div>
    </header>
    <div class="stack">
      if @position.earlier_game is some(replayed) {
        <ReplayNotice
          series={series}
          seats={seats}
          replayed={replayed}
          on.back={go_to_game(series.earlier.size)}
        />
      }
      // This is above the line, so that it stays under the pointer as the line grows and shrinks.
      <ReplaySlider series={series} position={edit @position}/>
      <LineBoard
        duel={@shown.series.duel}
        places={@shown.places}
        seats={seats}
        choice={if @is_playing { @choice } else { Choice {} }}
      />
      if @is_playing {
        <Composer
          duel={series.duel}
          seats={seats}
          time_left={time_left}
          choice={edit @choice}
          on.write={await on.write(value)}
        />
      }
      if series.is_match() {
        <div class="stack match">
          <MatchSheet series={series} seats={seats}/>
          <ReplayButtons series={series} on.choose={go_to_game(value)}/>
        </div>
      }
      <ScoreSheet series={@shown.series} seats={seats}/>
    </div>
    <aside class="stack">
      <Standings series={@shown.series} to_move={@shown.to_move} seats={seats}/>
      <History series={@shown.series} seats={seats}/>
    </aside>
  </div>
}
