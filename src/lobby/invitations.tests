// Scenes of finding a game by its link or its code.
import test_tabs { css, open_tab }
import server/scenarios { becomes_true }
import ../helpers/people { join_by_form, joined }
import ../helpers/requests { code_of, gathered }
import ../helpers/samples { friday }
import ../main { play }

with scenarios

test "a friend follows the link, creates an account, takes a seat and leaves" with test_tabs {
  play(() => {
    ann = joined("ann")
    id = gathered([copy ann], Setup { ..friday, rounds: 5 })
    host = ann.open_tab("/games/{id}")
    host.click("Copy link")
    expect host.copied() is some(link) and link.ends_with("/join/{code_of(ann, id)}")

    guest = open_tab("/join/{code_of(ann, id)}")
    join_by_form(guest, "bo")
    expect guest.is_visible("ann invites you to play")
    expect guest.is_visible("5 rounds · Two minutes for a turn")
    guest.click("Take a seat")
    expect guest.address() == "/games/{id}" and not guest.is_visible("Call off")
    expect becomes_true(5s, () => host.texts(css(".seats .name")) == ["ann", "bo"])
    guest.click("Leave")
    expect becomes_true(5s, () => host.texts(css(".seats .name")) == ["ann"])
  })
}

test "a code can be typed in any case, and someone who's removed can't come back" with test_tabs {
  play(() => {
    (ann, bo) = (joined("ann"), joined("bo"))
    id = gathered([copy ann])
    (host, guest) = (ann.open_tab("/games/{id}"), bo.open_tab("/"))
    guest.type("Game code", code_of(ann, id).lower_ascii().replace("-", " "))
    guest.click("Find game")
    guest.click("Take a seat")
    expect becomes_true(5s, () => host.is_visible("Remove bo"))
    host.click("Remove bo")
    host.click("Remove them")
    expect becomes_true(5s, () => guest.has_text(css("main"), "You aren't in that game."))
    expect bo.send(Server.lobby.take_seat(code_of(ann, id))) fails e
      and e.message == "The host removed you from that game."
  })
}

fn expect_no_game_for(typed: Str) {
  play(() => {
    tab = joined("ann").open_tab("/")
    tab.type("Game code", typed)
    tab.click("Find game")
    expect tab.has_text(css("h1"), "No game is waiting with that code.")
  })
}

test "a code that's just a dot leads to no game" with test_tabs {
  expect_no_game_for(each(".", ".."))
}

// These mean something in an address, or are dropped from a code.
const awkward = [".", "/", "\\", "%2e", "?", "#", "-", " ", "\u{a0}", "é"]

type AwkwardKey = Int where 0 <= it < awkward.size

test "whatever is typed for a code, the page says if it leads to no game" (keys: List<AwkwardKey>)
    with test_tabs {
  set_time_limit(2m)
  typed = keys.map(key => awkward[key]).join("")
  if not typed.is_blank() { expect_no_game_for(typed) }
}

test "a full game's invitation says so, and offers no seat" with test_tabs {
  play(() => {
    people = List.filled_by(6, i => joined("friend{i}"))
    tab = joined("late").open_tab("/join/{code_of(people[0], gathered(people))}")
    expect tab.is_visible("All 6 seats are taken.") and not tab.is_visible("Take a seat")
  })
}
