// Plays a generated game on the real server and on paper at once.
import sim
import server/scenarios { TestClient, move_clock }
import ../../share/duel { Refusal, Seats }
import ../../share/paper { PaperSeries, Step }
import ../../share/setup { Format, Opening, Setup }
import ../moves
import ./people { joined }
import ./requests { begun }
import ./samples { friday }

// This keeps a run short. test/largest_game.py plays all ten rounds.
pub type FewRounds = Int where 1 <= it <= 3

// A match is long, and a tab is slow to read.
pub type FewSeats = Int where 2 <= it <= 4

// A game or a match on the server, beside its copy on paper.
pub data Sitting { id: Text, people: List<TestClient>, on_paper: PaperSeries }

pub fn Sitting.new(
  opening: Opening,
  seats: Seats,
  rounds: FewRounds,
  format: Format = :one_game,
) -> Sitting {
  people = List.filled_by(seats, seat => joined("p{seat}"))
  id = begun(people, Setup { ..friday, opening, rounds, format })
  Sitting { id, people, on_paper: PaperSeries(format, opening, seats, rounds) }
}

// A step, the seat that sends it, and how many finished games that player had seen.
pub data Attempt { seat: Int, games_seen: Int, step: Step }

pub fn Sitting.attempt_at(self, games_seen: Int, step: Step) -> Attempt {
  seat = match step {
    :write(sender, _, _) | :resign(sender) => sender
    :skip(_) => Sim.below(@people.size)
  }

  Attempt { seat, games_seen, step }
}

pub fn Sitting.let_time_run_out(edit self) {
  move_clock(friday.pace.limit)
  @on_paper.game.is_time_up = true
}

// Has someone try a step, which the server has to accept or refuse just as the paper does.
pub fn Sitting.try_step(edit self) {
  (games_seen, step) = @on_paper.likely_step()
  attempt = @attempt_at(games_seen, step)
  if Sim.below(if attempt.step is :skip(_) { 2 } else { 8 }) == 0 { @let_time_run_out() }
  expect @send(attempt).starts_with(paper_answer(edit @on_paper, attempt))
}

pub fn Sitting.try_resigning(edit self, seat: Int) {
  attempt = Attempt { seat, games_seen: @on_paper.finished.size, step: :resign(seat) }
  expect @send(attempt).starts_with(paper_answer(edit @on_paper, attempt))
}

pub fn Sitting.send(self, attempt: Attempt) -> Text {
  call = match attempt.step {
    :write(_, seen, pair) => Server.moves.write(@id, seen, pair, attempt.games_seen)
    :skip(seen) => Server.moves.skip(@id, seen, attempt.games_seen)
    :resign(_) => Server.moves.resign(@id)
  }

  @people[attempt.seat].send(call) catch error { return error.message }
  "Accepted"
}

// Takes the step on paper, and returns how the server's answer should begin.
pub fn paper_answer(edit on_paper: PaperSeries, attempt: Attempt) -> Text {
  (sheet, is_same_game) = (on_paper.game, attempt.games_seen == on_paper.finished.size)
  if is_same_game and attempt.step == :skip(sheet.turns) and not sheet.is_over() {
    if not sheet.still_in.has(attempt.seat) { return "You've resigned" }
    if sheet.to_move() == attempt.seat { return "You can't skip your own turn" }
    if not sheet.is_time_up { return "Their time isn't up" }
  }

  on_paper.play(attempt.games_seen, attempt.step).map(words_for) else "Accepted"
}

table words_for(why: Refusal) -> Text {
  :game_over        => "The game is over"
  :older_line       => "The game has moved on"
  :not_your_turn    => "It isn't your turn"
  :repeated_pair    => "That pair is already on the line"
  :already_resigned => "You've already resigned"
}
