// What the page works out from a `GameView`, which is what the server sends it of a game.
import ../../share/series { Series }
import ../../src/games { GameView }

// This is none until the game begins.
pub fn series_of(game_view: GameView) -> Series? {
  Series { format: game_view.setup.format, earlier: game_view.earlier, duel: try game_view.duel }
}

pub fn is_my_turn(game_view: GameView) -> Bool {
  game_view.duel?.seat_to_move() == game_view.my_seat
}
