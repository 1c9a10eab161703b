// The games that players sit down to: just one, or a match of one for each of them. A player has
// the same seat in every game, and it's the lead that moves. Each of those games is a `Duel`.
import ./duel { Duel, Refusal }
import ./setup { Format }

// `duel` is the game in play, or else the last that was played. `earlier` has those before it.
pub data Series { format: Format, earlier: List<Duel> = [], duel: Duel }

pub fn Series.of_one(duel: Duel) -> Series { Series { format: :one_game, duel } }

pub fn Series.is_match(self) -> Bool { @format is :whole_match }

pub fn Series.duels(self) -> List<Duel> { @earlier + [@duel] }

// Whether there's a game to come once this one's rounds are played.
pub fn Series.has_next(self) -> Bool {
  @is_match() and @duel.lead + 1 < @duel.seats and @duel.seats - @duel.resigned.size >= 2
}

pub fn Series.is_over(self) -> Bool { @duel.is_over() and not @has_next() }

// `games_seen` is how many earlier games the player's screen had. Each game counts its turns from
// 0, so those alone can't tell which line a move was made against.
pub fn Series.check_up_to_date(self, games_seen: Int) {
  if games_seen != @earlier.size { fail Refusal.older_line }
}

// The series once a move has left its game as `moved`. If that's over, any next one has begun.
pub fn Series.after_move(self, moved: Duel) -> Series {
  claim result.continues(self, moved)

  same_game = Series { ..self, duel: moved }
  if not moved.is_over() or not same_game.has_next() { return same_game }
  Series { ..self, earlier: @earlier + [moved], duel: moved.next_duel() }
}

// Whether this is `was` with its game left as `moved`, and with the next one begun if that's due.
pub spec fn Series.continues(self, was: Series, moved: Duel) -> Bool {
  is_due = was.format is :whole_match
    and moved.is_over()
    and moved.lead < moved.seats - 1
    and moved.resigned.size < moved.seats - 1
  @format == was.format
    and if is_due {
      @earlier == was.earlier + [moved] and @duel.comes_after(moved)
    } else {
      identical(@earlier, was.earlier) and identical(@duel, moved)
    }
}

// The game that has this many before it, or else the latest.
pub fn Series.duel_at(self, index: Size) -> Duel { @earlier.get(index) else @duel }
