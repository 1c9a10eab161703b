// Plays generated games on the real server, and compares each answer with the game on paper.
import sim
import server/scenarios { TestClient, kill, move_clock, start }
import ../share/duel { Duel, Refusal, Seats }
import ../share/paper { Paper, Step }
import ../share/setup { Opening, Setup }
import ./account { joined }
import ./games { Outcome }
import ./lobby { friday }
import ./main { at_once, play }
import ./moves { begun, duel_of }

with scenarios

// This keeps a run short. test/largest_game.py plays all ten rounds.
pub type FewRounds = Int where 1 <= it <= 3

// A game on the server, beside its copy on paper.
pub data Match { id: Text, people: List<TestClient>, on_paper: Paper }

pub fn Match.new(opening: Opening, seats: Seats, rounds: FewRounds) -> Match {
  people = List.filled_by(seats, seat => joined("p{seat}"))
  id = begun(people, Setup { ..friday, opening, rounds })
  Match { id, people, on_paper: Paper(opening, seats, rounds) }
}

// A step, and the seat that sends it.
data Attempt { seat: Int, step: Step }

fn Match.attempt_at(self, step: Step) -> Attempt {
  seat = match step {
    :write(sender, _, _) | :resign(sender) => sender
    :skip(_) => Sim.below(@people.size)
  }

  Attempt { seat, step }
}

fn Match.let_time_run_out(edit self) {
  move_clock(friday.pace.limit)
  @on_paper.is_time_up = true
}

// Has someone try a step, which the server has to accept or refuse just as the paper does.
pub fn Match.try_step(edit self) {
  attempt = @attempt_at(@on_paper.likely_step())
  if Sim.below(if attempt.step is :skip(_) { 2 } else { 8 }) == 0 { @let_time_run_out() }
  expect @send(attempt).starts_with(paper_answer(edit @on_paper, attempt))
}

fn Match.send(self, attempt: Attempt) -> Text {
  call = match attempt.step {
    :write(_, seen, pair) => Server.moves.write(@id, seen, pair)
    :skip(seen) => Server.moves.skip(@id, seen)
    :resign(_) => Server.moves.resign(@id)
  }

  @people[attempt.seat].send(call) catch error { return error.message }
  "Accepted"
}

// Takes the step on paper, and returns how the server's answer should begin.
fn paper_answer(edit on_paper: Paper, attempt: Attempt) -> Text {
  if attempt.step == :skip(on_paper.turns) and not on_paper.is_over() {
    if not on_paper.still_in.has(attempt.seat) { return "You've resigned" }
    if on_paper.to_move() == attempt.seat { return "You can't skip your own turn" }
    if not on_paper.is_time_up { return "Their time isn't up" }
  }

  on_paper.play(attempt.step).map(words_for) else "Accepted"
}

table words_for(why: Refusal) -> Text {
  :game_over        => "The game is over"
  :older_line       => "The game has moved on"
  :not_your_turn    => "It isn't your turn"
  :repeated_pair    => "That pair is already on the line"
  :already_resigned => "You've already resigned"
}

fn agrees(saved: Duel, on_paper: Paper) -> Bool {
  saved.line().pairs == on_paper.claims.map(it => it.pair)
    and (saved.turns.size, saved.seat_to_move()) == (on_paper.turns, on_paper.to_move())
    and List.filled_by(saved.seats, seat => seat).filter(seat => not saved.resigned.has(seat))
      == on_paper.still_in
}

fn outcome_on(on_paper: Paper, seat: Int) -> Outcome {
  if not on_paper.still_in.has(seat) { return :resigned }
  if on_paper.winners() == [seat] { return :won }
  if on_paper.winners().has(seat) { :tied } else { :lost }
}

test "the server plays a game as it's played on paper, and records each player's result" (
  opening: Opening,
  seats: Seats,
  rounds: FewRounds,
) {
  set_time_limit(2m)
  play(() => {
    var game = Match(opening, seats, rounds)
    while not game.on_paper.is_over() {
      viewer = copy game.people[Sim.below(seats)]
      expect viewer.send(Server.games.finished()).is_empty()
      game.try_step()
      if Sim.below(20) == 0 {
        kill()
        start([])
      }

      expect agrees(duel_of(viewer, game.id), game.on_paper)
    }

    game.try_step()
    for seat, person in game.people {
      [past] = person.send(Server.games.finished()) else panic("they've finished one game")
      expect past.outcome == outcome_on(game.on_paper, seat)
      expect past.points == game.on_paper.totals[seat]
      expect past.rivals == List.filled_by(seats, it => "p{it}").filter(name => name != "p{seat}")
      expect person.send(Server.games.mine()).is_empty()
    }
  })
}

test "writes, skips and resignations that are sent at once act as if they came in some order" (
  _order: u32,
) {
  set_time_limit(2m)
  play(() => {
    var game = Match([2, 7, 2], 3, 2)
    for _ in 0..Sim.below(5) { game.try_step() }
    game.let_time_run_out()

    // The late player writes as two rivals try to skip them and someone resigns. The last pair is
    // only right if it comes after one of those.
    (turns, mover) = (game.on_paper.turns, game.on_paper.queue[0])
    attempts = [
      Attempt { seat: mover, step: :write(mover, turns, game.on_paper.likely_pair()) },
      Attempt { seat: (mover + 1) % 3, step: :skip(turns) },
      Attempt { seat: (mover + 2) % 3, step: :skip(turns + Sim.below(2)) },
      game.attempt_at(:resign(Sim.below(3))),
      game.attempt_at(:write((mover + 1) % 3, turns + 1, game.on_paper.likely_pair())),
    ]

    racing = copy game
    answers = at_once(attempts.size, i => racing.send(attempts[i]))
    expect has_order(game.on_paper, attempts, answers, duel_of(game.people[0], game.id))
  })
}

// Whether some order of these attempts gets these answers on paper, and ends as the saved game has.
fn has_order(on_paper: Paper, attempts: [Attempt], answers: [Text], saved: Duel) -> Bool {
  if attempts.is_empty() { return agrees(saved, on_paper) }
  for i, first in attempts {
    var after = copy on_paper
    if not answers[i].starts_with(paper_answer(edit after, first)) { continue }
    if has_order(after, attempts[..i] + attempts[i + 1..], answers[..i] + answers[i + 1..], saved) {
      return true
    }
  }

  false
}
