// A game as it's saved. It waits for players until it has a `play`. A whole match is saved as one
// of these, so it's hosted, seen and listed as one, and its next game begins in the same change.
import ../share/duel { Duel, max_seats }
import ../share/series { Series }
import ../share/setup { Setup }

// `earlier` has the games of a match that came before `duel`.
pub data Play { duel: Duel, turn_began: Moment, earlier: List<Duel> = [] }

pub data Game {
  setup: Setup,
  code: Text,  // Whoever has this can take a seat.
  players: List<Text>,  // These are user ids, in the order of their seats. The host's is first.
  removed: List<Text> = [],  // The host has sent these users away, so they can't come back.
  play: Play? = none,
  rematch_code: Text? = none,
  hosted_at: Moment? = none,  // This is none if it was saved before hosting had a limit.
} where 1 <= players.size <= max_seats and (play?.duel.seats else players.size) == players.size

pub fn Game.has_begun(self) -> Bool { @play is not none }

pub fn Game.has_guests(self) -> Bool { @players.size > 1 }

pub fn Game.series(self) -> Series? {
  play = try @play
  Series { format: @setup.format, earlier: play.earlier, duel: play.duel }
}

// A match is never left between games, so this is true of one only after its last.
pub fn Game.is_over(self) -> Bool { @play?.duel.is_over() else false }

pub fn Game.is_hosted_by(self, user_id: Str) -> Bool { @players[0] == user_id }

// Whether it counts toward this user's limit on hosting.
pub fn Game.counts_against(self, user_id: Str, now: Moment) -> Bool {
  @is_hosted_by(user_id) and @hosted_at is some(time) and now - time < 24h
}

pub fn Game.seat_of(self, user_id: Str) -> Int {
  @players.find(user_id) else panic("only its players are given a game")
}

// How long the player to move has before they may be skipped.
pub fn Game.time_left(self, now: Moment) -> Duration {
  play = @play else return @setup.pace.limit
  max(0s, play.turn_began + @setup.pace.limit - now)
}
