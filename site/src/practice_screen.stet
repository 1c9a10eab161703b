// A game against the computer. It's played in the page, so it needs no account and isn't saved.
import icons { Icon }
import ../../share/duel { Duel }
import ../../share/line { Pair }
import ../../share/series { Series }
import ../../share/setup { Opening }
import ./computer { Level }
import ./game_board { GameBoard }
import ./layout { Layout }
import ./seating { Seating }

const you_and_computer = Seating { names: ["You", "Quine"], my_seat: 0 }
const computer_seat = 1

fn new_duel(opening: Opening) -> Duel { Duel { opening, seats: 2, rounds: 6 } }

// These outlast the screen, so that a look at the rules doesn't end the game.
var duel = new_duel([2, 7, 2])
var level = Level.gentle

// The board starts over with each game, even if the same opening digits are drawn twice running.
var game_number = 1

view PracticeScreen() at "/practice" in Layout {
  task take_computers_turns {
    restart on @duel

    if @duel.seat_to_move() != computer_seat { return }
    await sleep(1200ms)
    pairs = computer.best_pairs(@duel, @level)
    write(computer_seat, pairs[Random.below(pairs.size)])
  }

  fn write(seat: Int, pair: Pair) {
    @duel.write(seat, @duel.turns.size, pair) catch _ { panic("only allowed moves are offered") }
  }

  fn start_over() {
    @duel = new_duel(setup.random_opening())
    @game_number += 1
  }

  <title>"Practice"</title>
  <GameBoard
    key={@game_number}
    title="Practice"
    series={Series.of_one(@duel)}
    seats={you_and_computer}
    on.write={write(you_and_computer.my_seat, value)}
  >
    <div class="segmented" role="group" aria-label="How well Quine plays">
      for choice in Level.all {
        <button aria-pressed={@level == choice} on.click={@level = choice}>{choice.label}</button>
      }
    </div>
    <button class.primary={@duel.is_over()} on.click={start_over()}>
      <Icon name={icons.repeat}/>
      "New line"
    </button>
  </GameBoard>
}
