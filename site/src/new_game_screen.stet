// Where a host sets up a game.
import calls
import icons { Icon }
import router
import ../../share/setup { Format, Pace, Rounds, Setup, Title }
import ../../src/account
import ../../src/lobby
import ./layout { Field, Layout }

view NewGameScreen() at "/new" in Layout {
  live name = await Server.account.my_name()
  var digits = ""

  fn shuffle() { @digits = setup.spell(setup.random_opening()) }

  task suggest_digits {
    if @digits.is_empty() { shuffle() }
  }

  action create(title: Title, rounds: Rounds, pace: Pace, format: Format) {
    skip if running

    opening = setup.parse_opening(@digits)
      else fail calls.invalid("Begin the line with 1 to 6 digits.", field: "digits")
    id = await Server.lobby.host(Setup { title: title.trim(), opening, rounds, pace, format })
    router.push("/games/{id}")
  }

  <title>"New game"</title>
  <form class="card new-game" on.submit={create(form)}>
    <h1>"New game"</h1>
    <Field label="Name of the game" name="title" value="{@name}'s line" required/>
    <fieldset class="row formats">
      <legend>"What to play"</legend>
      for format in Format.all {
        <label>
          <input type="radio" name="format" value={format.name} checked={format is :one_game}/>
          {format.label}
        </label>
      }
    </fieldset>
    <p class="muted">"A match has a game for each player, so everyone has each seat once."</p>
    <div class="opening-field">
      <Field
        label="Opening digits"
        name="digits"
        inputmode="numeric"
        autocomplete="off"
        value={edit @digits}
        required
      />
      <button type="button" on.click={shuffle()}>
        <Icon name={icons.dices}/>
        "Shuffle"
      </button>
    </div>
    <p class="muted">"These begin the line. They count toward every claim, but claim nothing."</p>
    <div class="columns">
      <Field label="Rounds" name="rounds" type="number" min="1" max="10" value="6" required/>
      <label>
        "Time for a turn"
        <select name="pace" value="leisurely">
          for pace in Pace.all { <option value={pace.name}>{pace.label}</option> }
        </select>
      </label>
    </div>
    <p class="muted">
      "Six rounds suit most groups. A large one that plays more may run out of true claims, since no count is over nine. Once a player's time is up, the others may skip their turn."
    </p>
    <footer>
      <button class="primary">"Create the game"</button>
      <button type="button" on.click={router.push("/")}>"Cancel"</button>
    </footer>
  </form>
}
