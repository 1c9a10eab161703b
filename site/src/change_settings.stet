// Where a host corrects the settings of a game that's waiting.
import ../../share/setup { Setup }
import ../../src/games { GameView }
import ../../src/lobby
import ./setup_form { SetupForm }

// `seen` is what the settings were when this was opened.
pub view ChangeSettings(game_view: GameView, seen: Setup, on.done) {
  fn save(chosen: Setup) {
    await Server.lobby.change_settings(game_view.id, seen, chosen)
    await on.done()
  }

  <SetupForm start={seen} save_label="Save" on.save={await save(value)} on.cancel={on.done()}>
    <h1 id="settings-heading" tabindex="-1">"Change settings"</h1>
    if game_view.players.size > 1 {
      <p class="alert" role="status">
        "These can't change while a guest is seated. Ask your guests to leave, and to come back by the same link once you've saved."
      </p>
    }
  </SetupForm>
}
