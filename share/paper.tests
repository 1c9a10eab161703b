// A game as friends would keep it with a pencil: the line as text, a queue of who is next, and
// running totals. It's written from NOTES.md, and calls none of the code that it's compared with.
import sim
import ./duel { Refusal }
import ./line { Pair }
import ./setup { Digit, Format }

pub data PaperClaim { writer: Int, pair: Pair }

pub type Entry = wrote(Pair) | skipped | sat_out

pub data Paper {
  line: Text,
  claims: List<PaperClaim> = [],
  totals: List<Int>,
  still_in: List<Int>,
  order: List<Int>,  // The seats, in this round's order.
  queue: List<Int>,  // Those of them who haven't had their turn.
  rounds_left: Int,
  turns: Int = 0,
  log: List<Entry> = [],     // What became of each turn.
  is_time_up: Bool = false,  // Only a server's tests look at this.
}

pub fn Paper.new(opening: [Digit], seats: Size, rounds: Int) -> Paper {
  everyone = List.filled_by(seats, seat => seat)
  Paper {
    line: opening.map(digit => "{digit}").join(""),
    totals: List.filled(seats, 0),
    still_in: everyone,
    order: everyone,
    queue: everyone,
    rounds_left: rounds,
  }
}

pub fn Paper.is_over(self) -> Bool { @rounds_left == 0 or @still_in.size == 1 }

pub fn Paper.to_move(self) -> Int? {
  if @is_over() { none } else { @queue[0] }
}

pub fn Paper.count(self, digit: Int) -> Int { @line.split_text("{digit}").list().size - 1 }

pub fn Paper.is_true(self, pair: Pair) -> Bool { @count(pair.digit) == pair.count }

pub fn Paper.has(self, pair: Pair) -> Bool { @claims.any(it => it.pair == pair) }

pub fn Paper.winners(self) -> List<Int> {
  if not @is_over() { return [] }
  best = @still_in.map(seat => @totals[seat]).max()
  @still_in.filter(seat => @totals[seat] == best)
}

// Each step says how many turns its player had seen.
pub type Step = write(seat: Int, seen: Int, pair: Pair) | skip(seen: Int) | resign(seat: Int)

// Takes the step, or else returns why it's refused.
pub fn Paper.play(edit self, step: Step) -> Refusal? {
  if @is_over() { return :game_over }
  match step {
    :write(seat, seen, pair) => {
      if seen != @turns { return :older_line }
      if seat != @queue[0] { return :not_your_turn }
      if @has(pair) { return :repeated_pair }
      @end_turn(:wrote(pair))
    }
    :skip(seen) => {
      if seen != @turns { return :older_line }
      @end_turn(:skipped)
    }
    :resign(seat) => {
      if not @still_in.has(seat) { return :already_resigned }
      @still_in.retain(it => it != seat)
    }
  }

  @pass_those_who_are_out()
  none
}

fn Paper.pass_those_who_are_out(edit self) {
  while not @is_over() and not @still_in.has(@queue[0]) { @end_turn(:sat_out) }
}

fn Paper.end_turn(edit self, entry: Entry) {
  if entry is :wrote(pair) {
    @line.add("{pair.count}{pair.digit}")
    @claims.push(PaperClaim { writer: @queue[0], pair })
  }

  @log.push(entry)
  @turns += 1
  @is_time_up = false
  @queue.remove(0)
  if not @queue.is_empty() { return }
  for made in @claims {
    if @is_true(made.pair) { @totals[made.writer] += 1 }
  }

  @rounds_left -= 1
  @order = @order[1..] + [@order[0]]
  @queue = @order
}

// Every step of a replay, from turn 0. The log is copied onto `blank`, which lacks those who were
// out already. Anyone else is crossed off when they first sit out, or else at the end.
pub fn Paper.replayed_on(self, blank: Paper) -> List<Paper> {
  var sheet = copy blank, steps = List<Paper>()
  for entry in @log {
    steps.push(sheet)
    mover = sheet.queue[0]
    if entry is :sat_out { sheet.still_in.retain(it => it != mover) }
    sheet.end_turn(entry)
  }

  steps + [self]
}

// The next player who's still in, and then those who follow them in that round.
pub fn Paper.waiting_for(self) -> List<Int> {
  var ahead = copy self
  ahead.pass_those_who_are_out()
  if ahead.is_over() { [] } else { ahead.queue.filter(seat => @still_in.has(seat)) }
}

// Most pairs that are drawn blindly are false for good, and then every game is tied at no points.
pub fn Paper.likely_pair(self) -> Pair {
  digit = Sim.below(10)
  count = if Sim.below(5) == 0 { Sim.below(10) } else { min(9, @count(digit) + Sim.below(4)) }
  Pair { count, digit }
}

// This is mostly a fair move, so that games reach their last round.
pub fn Paper.likely_step(self) -> Step {
  (anyone, mover) = (Sim.below(@totals.size), @queue[0])
  match Sim.below(20) {
    0 => :resign(anyone)
    1 | 2 => :skip(@turns)
    3 => :skip(@turns + Sim.below(3) - 1)
    4 => :write(anyone, @turns, @likely_pair())
    5 => :write(mover, @turns + Sim.below(3) - 1, @likely_pair())
    6 if not @claims.is_empty() => :write(mover, @turns, @claims[Sim.below(@claims.size)].pair)
    else => :write(mover, @turns, @likely_pair())
  }
}

// A match is a pile of sheets, one for each player to lead. A single game is a pile of one.
pub data PaperSeries { finished: List<Paper> = [], game: Paper, blank: List<Paper> }

pub fn PaperSeries.new(format: Format, opening: [Digit], seats: Size, rounds: Int) -> PaperSeries {
  first = Paper(opening, seats, rounds)
  sheets = List.filled_by(if format is :whole_match { seats } else { 1 }, leader => {
    order = first.order[leader..] + first.order[..leader]
    Paper { ..first, order, queue: order }
  })

  PaperSeries { game: sheets[0], blank: sheets[1..] }
}

pub fn PaperSeries.games(self) -> List<Paper> { @finished + [@game] }

pub fn PaperSeries.is_over(self) -> Bool { @game.is_over() }

pub fn PaperSeries.totals(self) -> List<Int> {
  List.filled_by(@game.totals.size, seat => @games().sum(sheet => sheet.totals[seat]))
}

pub fn PaperSeries.winners(self) -> List<Int> { Paper { ..@game, totals: @totals() }.winners() }

// `games_seen` is how many sheets the player had seen put aside. A resignation is from them all.
pub fn PaperSeries.play(edit self, games_seen: Int, step: Step) -> Refusal? {
  if games_seen != @finished.size and step is not :resign(_) { return :older_line }
  if @game.play(step) is some(why) { return why }
  if @game.is_over() and @game.still_in.size > 1 and not @blank.is_empty() {
    @finished.push(@game)
    @game = Paper { ..@blank.remove(0), still_in: @game.still_in }
    @game.pass_those_who_are_out()
  }

  none
}

// A match is long, so it takes fewer resignations than a game if it's often to reach its end.
pub fn PaperSeries.likely_step(self) -> (Int, Step) {
  var step = @game.likely_step()
  if step is :resign(_) and Sim.below(@finished.size + @blank.size + 1) > 0 {
    step = @game.likely_step()
  }

  (if Sim.below(10) == 0 { Sim.below(@finished.size + 1) } else { @finished.size }, step)
}
