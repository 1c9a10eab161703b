// Plays generated games on the real server, and compares each answer with the game on paper.
import sim
import server/scenarios { kill, start }
import ../share/duel { Duel, Seats }
import ../share/paper { Paper, PaperSeries }
import ../share/setup { Opening }
import ./games { Outcome }
import ./helpers/requests { duels_of }
import ./helpers/sitting { Attempt, FewRounds, FewSeats, Sitting, paper_answer }
import ./main { at_once, play }

with scenarios

fn agrees(saved: [Duel], on_paper: PaperSeries) -> Bool {
  sheets = on_paper.games()
  saved.size == sheets.size
    and List.filled_by(saved.size, i => is_same_game(saved[i], sheets[i])).all(it => it)
}

fn is_same_game(saved: Duel, on_paper: Paper) -> Bool {
  saved.line().pairs == on_paper.claims.map(it => it.pair)
    and (saved.turns.size, saved.seat_to_move()) == (on_paper.turns, on_paper.to_move())
    and List.filled_by(saved.seats, seat => seat).filter(seat => not saved.resigned.has(seat))
      == on_paper.still_in
}

fn outcome_on(on_paper: PaperSeries, seat: Int) -> Outcome {
  if not on_paper.game.still_in.has(seat) { return :resigned }
  if on_paper.winners() == [seat] { return :won }
  if on_paper.winners().has(seat) { :tied } else { :lost }
}

fn play_to_the_end(edit sitting: Sitting) {
  seats = sitting.people.size
  while not sitting.on_paper.is_over() {
    viewer = copy sitting.people[Sim.below(seats)]
    expect viewer.send(Server.games.finished()).is_empty()
    sitting.try_step()
    if Sim.below(20) == 0 {
      kill()
      start([])
    }

    expect agrees(duels_of(viewer, sitting.id), sitting.on_paper)
  }

  sitting.try_step()
  for seat, person in sitting.people {
    [past] = person.send(Server.games.finished()) else panic("they've finished one game")
    expect past.outcome == outcome_on(sitting.on_paper, seat)
    expect past.points == sitting.on_paper.totals()[seat]
    expect past.best_score == sitting.on_paper.games().map(sheet => sheet.totals[seat]).max()
    expect past.rivals == List.filled_by(seats, it => "p{it}").filter(name => name != "p{seat}")
    expect person.send(Server.games.mine()).is_empty()
  }
}

test "the server plays a game as it's played on paper, and records each player's result" (
  opening: Opening,
  seats: Seats,
  rounds: FewRounds,
) {
  set_time_limit(2m)
  play(() => {
    var sitting = Sitting(opening, seats, rounds)
    play_to_the_end(edit sitting)
  })
}

test "the server plays a match as it's played on paper, and records each player's result" (
  opening: Opening,
  seats: FewSeats,
  rounds: FewRounds,
) {
  set_time_limit(5m)
  play(() => {
    var sitting = Sitting(opening, seats, rounds, format: :whole_match)
    play_to_the_end(edit sitting)
  })
}

// The late player writes as two rivals try to skip them and someone resigns. The last pair is only
// right if it comes after one of those.
fn race(edit sitting: Sitting) {
  sitting.let_time_run_out()
  (sheet, games_seen) = (sitting.on_paper.game, sitting.on_paper.finished.size)
  (turns, mover) = (sheet.turns, sheet.queue[0])
  var attempts: List<Attempt> = [
    Attempt { seat: mover, games_seen, step: :write(mover, turns, sheet.likely_pair()) },
    Attempt { seat: (mover + 1) % 3, games_seen, step: :skip(turns) },
    Attempt { seat: (mover + 2) % 3, games_seen, step: :skip(turns + Sim.below(2)) },
    sitting.attempt_at(games_seen, :resign(Sim.below(3))),
    sitting.attempt_at(games_seen, :write((mover + 1) % 3, turns + 1, sheet.likely_pair())),
  ]

  // This one is only right once the next game has begun.
  if sitting.on_paper.blank.first() is some(next) {
    attempts.push(sitting.attempt_at(games_seen + 1, :write(next.queue[0], 0, next.likely_pair())))
  }

  racing = copy sitting
  answers = at_once(attempts.size, i => racing.send(attempts[i]))
  expect has_order(sitting.on_paper, attempts, answers, duels_of(sitting.people[0], sitting.id))
}

test "writes, skips and resignations that are sent at once act as if they came in some order" (
  _order: u32,
) {
  set_time_limit(2m)
  play(() => {
    var sitting = Sitting([2, 7, 2], 3, 2)
    for _ in 0..Sim.below(5) { sitting.try_step() }
    race(edit sitting)
  })
}

test "those that are sent at once on the last turn of a match's game do too" (_order: u32) {
  set_time_limit(2m)
  play(() => {
    var sitting = Sitting([2, 7, 2], 3, 1, format: :whole_match)
    for _ in 0..Sim.below(7) { sitting.try_step() }
    while not sitting.on_paper.is_over() and sitting.on_paper.game.queue.size > 1 {
      sitting.try_step()
    }

    race(edit sitting)
  })
}

// Whether some order of these attempts gets these answers on paper, and ends as the saved game has.
fn has_order(on_paper: PaperSeries, attempts: [Attempt], answers: [Text], saved: [Duel]) -> Bool {
  if attempts.is_empty() { return agrees(saved, on_paper) }
  for i, first in attempts {
    var after = copy on_paper
    if not answers[i].starts_with(paper_answer(edit after, first)) { continue }
    if has_order(after, attempts[..i] + attempts[i + 1..], answers[..i] + answers[i + 1..], saved) {
      return true
    }
  }

  false
}
