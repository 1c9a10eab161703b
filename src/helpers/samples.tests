// Settings, pairs and messages that several files of tests use.
import ../../share/setup { Rounds, Setup }

pub const friday = Setup { title: "Friday", opening: [2, 7, 2], rounds: 3, pace: :brisk }

pub fn match_with(rounds: Rounds) -> Setup { Setup { ..friday, rounds, format: :whole_match } }

// These differ in all five settings.
pub const as_hosted = Setup { ..friday, rounds: 6, pace: :leisurely }

pub const saturday = Setup {
  title: "Saturday",
  format: :whole_match,
  opening: [5, 5],
  rounds: 1,
  pace: :brisk,
}

pub const guest_is_seated = "Someone has sat down to these settings, so they can't be changed."

pub const widest = Setup { ..friday, title: "W".repeat(60), rounds: 10 }

// After these, 2 5 changes four claims of other players, which makes the longest preview of all.
pub const all_but_one_turn: List<Int> = [
  67, 14, 78, 45, 65, 83, 91, 63, 39, 9, 62, 1, 86, 70, 98, 15, 37, 89, 87, 18, 68, 93, 5, 6, 73,
  48, 81, 61, 40, 64, 49, 36, 80, 42, 35, 75, 11, 85, 74, 44, 88, 47, 30, 7, 79, 82, 96, 46, 34, 72,
  69, 38, 60, 13, 8, 77, 41, 0, 97,
]
