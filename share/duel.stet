// A game in play: whose turn it is, and which moves are allowed. Players are known by their seats,
// which count from 0.
import ./line { Line, Pair }
import ./setup { Digit, Opening, Rounds }

pub const max_seats = 6

pub type Seats = Int where 2 <= it <= max_seats
pub type Seat = Int where 0 <= it < max_seats

// A turn is `skipped` if its time ran out, and `sat_out` if its player had resigned.
pub type Turn = wrote(Pair) | skipped | sat_out

// The line and the scores aren't stored. They're worked out from the turns, so can't disagree.
pub data Duel {
  opening: Opening,
  seats: Seats,
  rounds: Rounds,
  turns: List<Turn> = [],
  resigned: List<Int> = [],
  lead: Seat = 0,  // Who leads the first round. It's the host, except in a match's later games.
}

pub type Refusal = game_over | older_line | not_your_turn | repeated_pair | already_resigned

pub fn Turn.pair(self) -> Pair? {
  if self is :wrote(pair) { pair } else { none }
}

// What a player would read off after this many turns: the opening digits, and then each pair in the
// order that it was written. Claims about points and colors count these, and not what the code
// built.
pub spec fn Duel.digits_after(self, turn_count: Size) -> [Digit] {
  require turn_count <= @turns.size

  @opening + @turns[..turn_count].flat_map(turn => {
    if turn is :wrote(pair) { [pair.count, pair.digit] } else { [] }
  })
}

// The line as it was after this many turns.
pub fn Duel.line_after(self, turn_count: Size) -> Line {
  require turn_count <= @turns.size
  claim result.spelled_out() == @digits_after(turn_count)

  Line { opening: @opening, pairs: @turns[..turn_count].filter_map(turn => turn.pair()) }
}

pub fn Duel.line(self) -> Line {
  claim result.spelled_out() == @digits_after(@turns.size)

  @line_after(@turns.size)
}

pub fn Duel.has_pair(self, pair: Pair) -> Bool { @turns.has(:wrote(pair)) }

// Whoever writes last in a round has a great advantage, so the lead moves on by a seat each round.
pub fn Duel.seat_at(self, turn: Size) -> Int {
  claim 0 <= result < @seats

  (@lead + turn / @seats + turn % @seats) % @seats
}

// `lead` has the first turn, the others follow by seat, and the next seat leads the next round.
pub proof fn turns_go_by_seat(duel: Duel, round: u32, place: u8) {
  require place < duel.seats

  spec turn = Int(round) * duel.seats + place
  claim if duel.lead < duel.seats { duel.seat_at(0) == duel.lead }
  claim if place > 0 {
    duel.seat_at(turn) == (duel.seat_at(turn - 1) + 1) % duel.seats
  }

  claim if place == 0 {
    duel.seat_at(turn + duel.seats) == (duel.seat_at(turn) + 1) % duel.seats
  }
}

// A round has as many turns as seats, so if nobody has two of them, everybody has one.
pub proof fn nobody_has_two_turns_in_a_round(duel: Duel, first: Size, second: Size) {
  require first != second and first / duel.seats == second / duel.seats
  claim duel.seat_at(first) != duel.seat_at(second)
}

// Whether the resignations are by different players. `State.rules` keeps that true of saved games.
pub spec fn Duel.resignations_are_distinct(self) -> Bool {
  @resigned.all_distinct(seat => seat) and every seat in @resigned { 0 <= seat < @seats }
}

pub spec fn Duel.players_left(self) -> Int {
  range_list(0, @seats).count(seat => not @resigned.has(seat))
}

pub fn Duel.is_over(self) -> Bool {
  claim if @resignations_are_distinct() {
    result == (@turns.size / @seats >= @rounds or @players_left() <= 1)
  } by {
    each_resignation_frees_a_seat(@resigned, @seats)
  }

  @turns.size >= @seats * @rounds or @resigned.size >= @seats - 1
}

pub proof fn each_resignation_frees_a_seat(resigned: [Int], seats: Seats) {
  require resigned.all_distinct(seat => seat) and every seat in resigned { 0 <= seat < seats }
  claim range_list(0, seats).count(seat => not resigned.has(seat)) == seats - resigned.size

  if resigned.last() is some(last) {
    others = resigned[..resigned.size - 1]
    each_resignation_frees_a_seat(others, seats)
    count_differs_at(
      range_list(0, seats),
      last,
      seat => not resigned.has(seat),
      seat => not others.has(seat),
    )
  }
}

pub fn Duel.seat_to_move(self) -> Int? {
  if @is_over() { none } else { @seat_at(@turns.size) }
}

// `turns_seen` is how many turns the writer's screen showed. The line only grows, so that says
// which line they wrote against.
pub fn Duel.write(edit self, seat: Int, turns_seen: Int, pair: Pair) {
  spec was = old self
  claim succeeds == was.allows(seat, turns_seen, pair)
  claim if fails { identical(self, was) } else { @follows(was, :wrote(pair)) }

  @check_up_to_date(turns_seen)
  if @seat_to_move() != seat { fail Refusal.not_your_turn }
  if @has_pair(pair) { fail Refusal.repeated_pair }
  @end_turn(:wrote(pair))
}

// Passes over the player who is to move. The caller decides whether their time is up.
pub fn Duel.skip(edit self, turns_seen: Int) {
  spec was = old self
  claim succeeds == (not was.is_over() and turns_seen == was.turns.size)
  claim if fails { identical(self, was) } else { @follows(was, :skipped) }

  @check_up_to_date(turns_seen)
  @end_turn(:skipped)
}

pub fn Duel.resign(edit self, seat: Int) {
  require 0 <= seat < @seats
  spec was = old self
  claim succeeds == (not was.is_over() and not was.resigned.has(seat))
  claim if fails { identical(self, was) } else { @follows_resignation(was, seat) }

  if @is_over() { fail Refusal.game_over }
  if @resigned.has(seat) { fail Refusal.already_resigned }
  @resigned.push(seat)
  @pass_resigned_players()
}

// The game that follows this one in a match.
pub fn Duel.next_duel(self) -> Duel {
  require @lead + 1 < @seats and @seats - @resigned.size >= 2
  claim result.comes_after(self)

  var next = Duel { ..self, turns: [], lead: @lead + 1 }
  next.pass_resigned_players()
  proof someone_plays_each_round(next)
  next
}

// So a fresh game can't be over before anyone has moved.
proof fn someone_plays_each_round(duel: Duel) {
  require duel.resigned.size < duel.seats
  claim any turn in 0..duel.seats { not duel.resigned.has(duel.seat_at(turn)) }

  first_round = range_list(0, duel.seats)
  if every turn in first_round { duel.resigned.has(duel.seat_at(turn)) } {
    pigeonhole(first_round, turn => duel.seat_at(turn), duel.resigned)
  }
}

pub fn Duel.check_up_to_date(self, turns_seen: Int) {
  if @is_over() { fail Refusal.game_over }
  if turns_seen != @turns.size { fail Refusal.older_line }
}

fn Duel.end_turn(edit self, turn: Turn) {
  @turns.push(turn)
  @pass_resigned_players()
}

fn Duel.pass_resigned_players(edit self) {
  spec was = old self
  claim identical(self, Duel { ..was, turns: @turns }) and @turns.starts_with(was.turns)
  claim @is_sat_out_from(was.turns.size)

  while @seat_to_move() is some(seat) and @resigned.has(seat) { @turns.push(:sat_out) }
}

// Whether the rules let this seat write this pair, having seen this many turns.
pub spec fn Duel.allows(self, seat: Int, turns_seen: Int, pair: Pair) -> Bool {
  not @is_over()
    and @seat_at(@turns.size) == seat
    and turns_seen == @turns.size
    and not @turns.has(:wrote(pair))
}

// Whether this is `was` with one more turn, and then only those that resigned players sit out.
pub spec fn Duel.follows(self, was: Duel, turn: Turn) -> Bool {
  identical(self, Duel { ..was, turns: @turns })
    and @turns.size > was.turns.size
    and (every i in 0..was.turns.size { @turns[i] == was.turns[i] })
    and @turns[was.turns.size] == turn
    and @is_sat_out_from(was.turns.size + 1)
}

// Whether this is `was` with one more player out, and then only the turns that are sat out.
pub spec fn Duel.follows_resignation(self, was: Duel, seat: Int) -> Bool {
  identical(self, Duel { ..was, turns: @turns, resigned: @resigned })
    and @resigned == was.resigned + [seat]
    and @turns.starts_with(was.turns)
    and @is_sat_out_from(was.turns.size)
}

// Whether this is a fresh line like `finished`, which the next seat leads, and is in play. Whoever
// had resigned is still out, and has sat out any turns that came first.
pub spec fn Duel.comes_after(self, finished: Duel) -> Bool {
  identical(self, Duel { ..finished, turns: @turns, lead: @lead })
    and @lead == finished.lead + 1
    and @is_sat_out_from(0)
    and not @is_over()
}

// Whether resigned players sat out the turns from `first` on, up to the next player who is still in
// or to the end of the game, and no further.
spec fn Duel.is_sat_out_from(self, first: Size) -> Bool {
  (every i in first..@turns.size { @turns[i] is :sat_out and @resigned.has(@seat_at(i)) })
    and (@turns.size == first or (@turns.size <= @seats * @rounds and @seats - @resigned.size >= 2))
    and (@is_over() or not @resigned.has(@seat_at(@turns.size)))
}
