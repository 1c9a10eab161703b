// Writing a pair with the keyboard alone.
import test_tabs { css }
import server/scenarios { wait }
import ../../share/helpers { pair }
import ../helpers/people { joined }
import ../helpers/requests { begun, duel_of, write_all }
import ../main { play }

with scenarios

// Few digits, so that the pair is often the one that's already on the line.
type Key = Int where 2 <= it <= 3
type Keys = List<Key> where 1 <= it.size <= 4

type Control = resign | claim_tile | tally | count_key

table label_of(control: Control) -> Str {
  :resign     => "Resign"
  :claim_tile => "3 2 by ann: true"
  :tally      => "The digit 7 appears 1 time"
  :count_key  => "Count 9"
}

type TurnComes = before_typing | before_enter | later

test "Enter after digits writes that pair if it may be written, and never does anything else" (
  keys: Keys,
  focused: Control,
  turn_comes: TurnComes,
) with test_tabs {
  set_time_limit(2m)
  play(() => {
    people = ["ann", "bo", "cy"].map(name => joined(name))
    id = begun(people)
    write_all(people, id, [32])
    if turn_comes is :before_typing { write_all(people, id, [19]) }
    tab = people[2].open_tab("/games/{id}")
    tab.focus(label_of(focused))
    for key in keys { tab.press("{key}") }
    if turn_comes is :before_enter { write_all(people, id, [19]) }
    wait(2s)

    (pairs, shown) = (duel_of(people[0], id).line().pairs, tab.texts(css(".game > .stack")))
    tab.press("enter")
    if keys.size % 2 == 0
        and keys is [.., count, digit]
        and turn_comes is not :later
        and (count, digit) != (3, 2) {
      expect duel_of(people[0], id).line().pairs == pairs + [pair(count * 10 + digit)]
    } else {
      expect duel_of(people[0], id).line().pairs == pairs
      expect tab.texts(css(".game > .stack")) == shown
    }

    expect tab.count(css("dialog, .lit, [role=alert] button")) == 0
  })
}
