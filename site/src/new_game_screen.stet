// Where a host sets up a game.
import router
import ../../share/setup { Setup }
import ../../src/account
import ../../src/lobby
import ./layout { Layout }
import ./setup_form { SetupForm }

view NewGameScreen() at "/new" in Layout {
  live name = await Server.account.my_name()
  live suggested = Setup { title: "{@name}'s line", opening: [0], rounds: 6, pace: :leisurely }

  fn create(chosen: Setup) {
    id = await Server.lobby.host(chosen)
    router.push("/games/{id}")
  }

  <title>"New game"</title>
  <SetupForm
    start={@suggested}
    draws_opening
    save_label="Create the game"
    on.save={await create(value)}
    on.cancel={router.push("/")}
  >
    <h1>"New game"</h1>
  </SetupForm>
}
