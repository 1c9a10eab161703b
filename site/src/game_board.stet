// A game or a match that has begun.
import ../../share/line { Pair }
import ../../share/series { Series }
import ../../share/setup { Digit }
import ./composer { Choice, Composer }
import ./earlier_games { ReplayButtons, ReplayNotice }
import ./history { History }
import ./line_board { LineBoard }
import ./phone
import ./replay { Replay }
import ./score_sheet { MatchSheet, ScoreSheet }
import ./seating { Seating }
import ./standings { Standings }
import ./status

// `children` are the controls beside the headline. A practice game has no `time_left`.
pub view GameBoard(
  title: Str,
  series: Series,
  seats: Seating,
  time_left: Duration? = none,
  on.write: Pair,
  children: view(),
) {
  var choice = Choice {}
  var earlier_game: Size? = none
  var replayed_turns: Size? = none
  live index = @earlier_game else series.earlier.size
  live duel = series.duel_at(@index)
  live is_playing = not @duel.is_over() and not @duel.resigned.has(seats.my_seat)
  live shown = history.series_as_it_was(series, @index, @replayed_turns)

  // The page is still scrolled to wherever "Begin the game", "New line" or the last "Write it" was.
  task open_game {
    restart on series.earlier.size

    @choice = Choice {}
    if @earlier_game is none {
      Window.scroll_into_view(if phone.is_phone() { "scores" } else { "headline" })
    }
  }

  fn go_to_game(chosen: Size) {
    @earlier_game = if chosen < series.earlier.size { chosen } else { none }
    @replayed_turns = none
    Window.scroll_into_view(
      if replay.can_replay(series.duel_at(chosen)) { "replay" } else { "line" }
    )
  }

  // Two digits and then Enter write a pair, so the focus can't stay on another button.
  fn type_digit(typed: Digit) {
    @choice.type_digit(typed)
    Window.focus("write")
  }

  <div
    class="game"
    on.keydown={
      if not @is_playing or event.ctrl or event.meta or event.alt { return }
      if Digit.of(event.key.to_int() else return) is some(typed) { type_digit(typed) }
    }
  >
    <header id="headline">
      <hgroup>
        <p class="eyebrow">"{title} · {status.stage(series)}"</p>
        <h1 aria-live="polite">{status.headline(series, seats)}</h1>
      </hgroup>
      <div class="row">children()</div>
    </header>
    <div class="stack">
      if @earlier_game is some(replayed) {
        <ReplayNotice
          series={series}
          seats={seats}
          replayed={replayed}
          on.back={go_to_game(series.earlier.size)}
        />
      }
      // This is above the line, so that it stays under the pointer as the line grows and shrinks.
      if replay.can_replay(@duel) {
        <Replay turn_count={@duel.turns.size} shown={edit @replayed_turns}/>
      }
      <LineBoard
        duel={@shown.duel}
        seats={seats}
        choice={if @is_playing { @choice } else { Choice {} }}
      />
      if @is_playing {
        <Composer
          duel={@duel}
          seats={seats}
          time_left={time_left}
          choice={edit @choice}
          on.write={await on.write(value)}
        />
      }
      if series.is_match() {
        <div class="stack match">
          <MatchSheet series={series} seats={seats}/>
          <ReplayButtons series={series} on.choose={go_to_game(value)}/>
        </div>
      }
      <ScoreSheet series={@shown} seats={seats}/>
    </div>
    <aside class="stack">
      <Standings series={@shown} seats={seats}/>
      <History series={@shown} seats={seats}/>
    </aside>
  </div>
}
