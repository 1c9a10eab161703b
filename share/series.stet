// The games that players sit down to: just one, or a match of one for each of them. A player has
// the same seat in every game, and it's the lead that moves.
import ./duel { Duel, Refusal }
import ./setup { Format }

// `duel` is the game in play, or else the last that was played. `earlier` has those before it.
pub data Series { format: Format, earlier: List<Duel> = [], duel: Duel }

pub fn Series.of_one(game: Duel) -> Series { Series { format: :one_game, duel: game } }

pub fn Series.is_match(self) -> Bool { @format is :whole_match }

pub fn Series.games(self) -> List<Duel> { @earlier + [@duel] }

// Whether there's a game to come once this one's rounds are played.
pub fn Series.has_next(self) -> Bool {
  @is_match() and @duel.lead + 1 < @duel.seats and @duel.seats - @duel.resigned.size >= 2
}

pub fn Series.is_over(self) -> Bool { @duel.is_over() and not @has_next() }

// `games_seen` is how many earlier games the player's screen had. Each game counts its turns from
// 0, so those alone can't tell which line a move was made against.
pub fn Series.check_up_to_date(self, games_seen: Int) {
  if games_seen != @earlier.size { fail Refusal.older_line }
}

// The series once a move has left its game as `played`. If that's over, any next one has begun.
pub fn Series.after_move(self, played: Duel) -> Series {
  claim result.format == @format
  claim if played.is_over() and Series { ..self, duel: played }.has_next() {
    result.earlier == @earlier + [played] and result.duel.comes_after(played)
  } else {
    result.earlier == @earlier and result.duel == played
  }

  moved = Series { ..self, duel: played }
  if not played.is_over() or not moved.has_next() { return moved }
  Series { ..self, earlier: @earlier + [played], duel: played.next_game() }
}
