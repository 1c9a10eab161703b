// Plays generated games on the real server, and compares each answer with the game on paper.
import sim
import server/scenarios { TestClient, kill, move_clock, start }
import ../share/duel { Refusal, Seats }
import ../share/paper { Paper, Step }
import ../share/setup { Opening, Setup }
import ./account { joined }
import ./games { Outcome }
import ./lobby { friday }
import ./main { play }
import ./moves { begun, duel_of }

with scenarios

// This keeps a run short. test/largest_game.py plays all ten rounds.
pub type FewRounds = Int where 1 <= it <= 3

// A game on the server, beside its copy on paper.
pub data Match { id: Text, people: List<TestClient>, on_paper: Paper, is_time_up: Bool = false }

pub fn Match.new(opening: Opening, seats: Seats, rounds: FewRounds) -> Match {
  people = List.filled_by(seats, seat => joined("p{seat}"))
  id = begun(people, Setup { ..friday, opening, rounds })
  Match { id, people, on_paper: Paper(opening, seats, rounds) }
}

// Has someone try a step, which the server has to accept or refuse just as the paper does.
pub fn Match.try_step(edit self) {
  (step, turns_before) = (@on_paper.likely_step(), @on_paper.turns)
  if Sim.below(if step is :skip(_) { 2 } else { 8 }) == 0 {
    move_clock(friday.pace.limit)
    @is_time_up = true
  }

  (seat, call) = match step {
    :write(writer, seen, pair) => (writer, Server.moves.write(@id, seen, pair))
    :skip(seen) => (Sim.below(@people.size), Server.moves.skip(@id, seen))
    :resign(leaver) => (leaver, Server.moves.resign(@id))
  }

  reply = @people[seat].post_call(call)
  refusal = @why_not_skip(seat, step) else @on_paper.play(step).map(words_for)
  if refusal is some(words) {
    expect 400 <= reply.status() < 500 and reply.contains(words)
  } else {
    expect reply.status() == 200
  }

  if @on_paper.turns != turns_before { @is_time_up = false }
}

// The paper knows nothing of clocks, or of who asks to skip.
fn Match.why_not_skip(self, seat: Int, step: Step) -> Text? {
  if step != :skip(@on_paper.turns) or @on_paper.is_over() { return none }
  if not @on_paper.still_in.has(seat) { return "You've resigned" }
  if @on_paper.to_move() == seat { return "You can't skip your own turn" }
  if @is_time_up { none } else { "Their time isn't up" }
}

table words_for(why: Refusal) -> Text {
  :game_over        => "The game is over"
  :older_line       => "The game has moved on"
  :not_your_turn    => "It isn't your turn"
  :repeated_pair    => "That pair is already on the line"
  :already_resigned => "You've already resigned"
}

fn outcome_on(on_paper: Paper, seat: Int) -> Outcome {
  if not on_paper.still_in.has(seat) { return :resigned }
  if on_paper.winners() == [seat] { return :won }
  if on_paper.winners().has(seat) { :tied } else { :lost }
}

test "the server plays a game as it's played on paper, and records each player's result" (
  opening: Opening,
  seats: Seats,
  rounds: FewRounds,
) {
  set_time_limit(2m)
  play(() => {
    var game = Match(opening, seats, rounds)
    while not game.on_paper.is_over() {
      viewer = copy game.people[Sim.below(seats)]
      expect viewer.send(Server.games.finished()).is_empty()
      game.try_step()
      if Sim.below(20) == 0 {
        kill()
        start([])
      }

      saved = duel_of(viewer, game.id)
      expect saved.line().pairs == game.on_paper.claims.map(it => it.pair)
      expect saved.seat_to_move() == game.on_paper.to_move()
    }

    game.try_step()
    for seat, person in game.people {
      [past] = person.send(Server.games.finished()) else panic("they've finished one game")
      expect past.outcome == outcome_on(game.on_paper, seat)
      expect past.points == game.on_paper.totals[seat]
      expect past.rivals == List.filled_by(seats, it => "p{it}").filter(name => name != "p{seat}")
      expect person.send(Server.games.mine()).is_empty()
    }
  })
}
