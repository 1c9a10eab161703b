// The form for a game's settings.
import calls
import icons { Icon }
import ../../share/setup { Format, Pace, Rounds, Setup, Title }
import ./layout { Field }

// The fields begin with the settings in `start`, except that `draws_opening` has random digits take
// the place of its own. `children` go above the fields.
pub view SetupForm(
  start: Setup,
  draws_opening: Bool = false,
  save_label: Str,
  on.save: Setup,
  on.cancel,
  children: view(),
) {
  var digits: Text = if draws_opening { "" } else { setup.spell(start.opening) }

  fn shuffle() { @digits = setup.spell(setup.random_opening()) }

  // This is a task, since the server couldn't draw a form whose first values were random.
  task draw_opening {
    if draws_opening and @digits.is_empty() { shuffle() }
  }

  // allow(unchecked-edit): `change_settings` is sent what these began with, and checks that.
  <form class="card setup" on.submit={await on.save(read_fields(form))}>
    children()
    <Field label="Name of the game" name="title" value={start.title} required/>
    <fieldset class="row formats">
      <legend>"What to play"</legend>
      for choice in Format.all {
        <label>
          <input type="radio" name="format" value={choice.name} checked={choice == start.format}/>
          {choice.label}
        </label>
      }
    </fieldset>
    <p class="muted">"A match has a game for each player, so everyone has each seat once."</p>
    <div class="opening-field">
      <Field
        label="Opening digits"
        name="digits"
        inputmode="numeric"
        autocomplete="off"
        value={edit @digits}
        required
      />
      <button type="button" on.click={shuffle()}>
        <Icon name={icons.dices}/>
        "Shuffle"
      </button>
    </div>
    <p class="muted">"These begin the line. They count toward every claim, but claim nothing."</p>
    <div class="columns">
      <Field
        label="Rounds"
        name="rounds"
        type="number"
        min="1"
        max="10"
        value={start.rounds}
        required
      />
      <label>
        "Time for a turn"
        <select name="pace" value={start.pace.name}>
          for choice in Pace.all { <option value={choice.name}>{choice.label}</option> }
        </select>
      </label>
    </div>
    <p class="muted">
      "Six rounds suit most groups. A large one that plays more may run out of true claims, since no count is over nine. Once a player's time is up, the others may skip their turn."
    </p>
    <footer>
      <button class="primary">{save_label}</button>
      <button type="button" on.click={on.cancel()}>"Cancel"</button>
    </footer>
  </form>
}

fn read_fields(title: Title, format: Format, digits: Text, rounds: Rounds, pace: Pace) -> Setup {
  opening = setup.parse_opening(digits)
    else fail calls.invalid("Begin the line with 1 to 6 digits.", field: "digits")
  Setup { title: title.trim(), opening, rounds, pace, format }
}
