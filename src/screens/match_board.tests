// Scenes that read back what a match's screen shows. Every line here begins 2 7 2.
import test_tabs { css }
import server/scenarios { becomes_true, kill, start, wait }
import ../../share/setup { Setup }
import ../games
import ../helpers/board { by_game, choose, game_before, headline, line_on, scores, totals, write }
import ../helpers/people { joined }
import ../helpers/requests { begun, duels_of, seated_in_rematch, write_all, writing }
import ../helpers/samples { friday, match_with }
import ../main { play }
import ../moves
import ../rematch

with scenarios, test_tabs

// In two rounds, these give Ann 0 and Bo 2.
const first_game: List<Int> = [32, 27, 13, 41]

test "both screens follow a match into its second game, which outlasts a restart" {
  play(() => {
    people = [joined("ann"), joined("bo")]
    id = begun(people, match_with(2))
    (ann, bo) = (people[0].open_tab("/games/{id}"), people[1].open_tab("/games/{id}"))
    expect ann.is_visible("Friday · Game 1 of 2 · Round 1 of 2")
    write_all(people, id, first_game)
    for has_restarted in [false, true] {
      if has_restarted {
        kill()
        start([])
        for tab in [copy ann, copy bo] { tab.reload() }
      }

      for seat, tab in [copy ann, copy bo] {
        expect becomes_true(5s, () => tab.is_visible("Friday · Game 2 of 2 · Round 1 of 2"))
        expect line_on(tab) == "272" and not tab.is_visible("Rematch")
        expect people[seat].send(Server.rematch.ask(id)) fails e
          and e.message == "This game isn't over yet."
        expect people[seat].send(Server.games.mine()).size == 1
        expect people[seat].send(Server.games.finished()).is_empty()
      }

      expect (headline(ann), headline(bo)) == ("bo's turn", "Your turn")
      expect (by_game(ann), by_game(bo)) == ("You 0 0 0 bo 2 0 2", "ann 0 0 0 You 2 0 2")
      expect scores(ann) == ["0", "0"] and totals(ann) == ["0", "2"]
    }
  })
}

test "Moves ends with how the game before ended, below the newer moves" {
  play(() => {
    people = [joined("ann"), joined("bo")]
    id = begun(people, match_with(2))
    (ann, bo) = (people[0].open_tab("/games/{id}"), people[1].open_tab("/games/{id}"))
    write_all(people, id, first_game[..3])
    wait(2s)
    expect game_before(ann).is_empty()
    for turn_count, written in [41, 32] {
      write_all(people, id, [written])
      wait(2s)
      expect ann.count(css(".history .turn")) == turn_count
      expect game_before(ann) == ["Game 1 ended with your 4 1. Points: You 0, bo 2."]
      expect game_before(bo) == ["Game 1 ended with ann's 4 1. Points: ann 0, You 2."]
    }

    ann.click("Replay game 1")
    expect ann.count(css(".history .turn")) == 4 and game_before(ann).is_empty()

    single = begun(people, Setup { ..friday, rounds: 2 })
    write_all(people, single, first_game)
    ann.visit("/games/{single}")
    expect ann.count(css(".history .turn")) == 4 and game_before(ann).is_empty()
  })
}

test "Moves gives the last pair before a skip, or says that the game before had none" {
  play(() => {
    people = [joined("ann"), joined("bo")]
    id = begun(people, match_with(1))
    tab = people[1].open_tab("/games/{id}")
    has_pair = each(false, true)
    wait(121s)
    if has_pair { write_all(people, id, [32]) } else { people[1].send(Server.moves.skip(id, 0)) }
    wait(121s)
    people[0].send(Server.moves.skip(id, 1))
    wait(2s)
    expect game_before(tab)
      == if has_pair {
        ["Game 1 ended with ann's 3 2. Points: ann 1, You 0."]
      } else {
        ["Game 1 had no pair. Points: ann 0, You 0."]
      }
  })
}

test "the next game clears a pair that was being chosen" {
  play(() => {
    people = [joined("ann"), joined("bo")]
    id = begun(people, match_with(2))
    write_all(people, id, first_game[..3])
    tab = people[1].open_tab("/games/{id}")
    tab.click("Count 5")
    if each(false, true) { tab.click("Digit 5") }
    write_all(people, id, first_game[3..])
    expect becomes_true(5s, () => headline(tab) == "Your turn")
    expect tab.count(css(".keys [aria-pressed=true]")) == 0 and tab.is_disabled("Write it")
  })
}

test "a player who's replaying an earlier game is shown their turn, and goes back to take it" {
  play(() => {
    people = [joined("ann"), joined("bo")]
    id = begun(people, match_with(2))
    ann = people[0].open_tab("/games/{id}")
    expect not ann.is_visible("Replay game 1")
    write_all(people, id, first_game)
    expect becomes_true(5s, () => ann.is_visible("Replay game 1"))
    expect not ann.is_visible("Replay game 2")
    ann.click("Replay game 1")
    expect line_on(ann) == "27232271341" and scores(ann) == ["0", "2"]
    expect ann.count(css(".trophy")) == 0 and ann.address() == "/games/{id}"
    ann.type("Turns shown", "2")
    expect ann.texts(css(".replay-notice p")) == ["Replaying game 1."]

    write_all(people, id, [32])
    expect becomes_true(5s, () => ann.has_text(css(".replay-notice"), "It's your turn."))
    expect line_on(ann) == "2723227" and scores(ann) == ["0", "1"]
    expect ann.title() == "Your turn · Friday" and by_game(ann) == "You 0 0 0 bo 2 0 2"

    // Nothing can be written from a replay, where the line isn't the one in play.
    for key in ["2", "7", "enter"] { ann.press(key) }
    expect not ann.is_visible("Write it")
    wait(30s)
    ann.click("Back to game 2")
    expect line_on(ann) == "27232" and not ann.is_visible("Turns shown")
    expect ann.texts(css(".clock")).all(left => left.starts_with("1:"))
    choose(ann, 32)
    expect ann.is_disabled("Write it") and ann.is_visible("3 2 is already on the line.")
    write(ann, 27)
    expect line_on(ann) == "2723227"
  })
}

test "a replay stays put as later games come and go, and any game can be replayed at the end" {
  play(() => {
    people = ["ann", "bo", "cy"].map(name => joined(name))
    id = begun(people, match_with(1))
    write_all(people, id, [32, 14, 27])
    tab = people[0].open_tab("/games/{id}")
    tab.click("Replay game 1")
    tab.click("Previous turn")
    write_all(people, id, [15, 27, 32])
    expect becomes_true(5s, () => tab.is_visible("Back to game 3")) and line_on(tab) == "2723214"
    write_all(people, id, [32, 99, 88])
    expect becomes_true(5s, () => headline(tab) == "cy won the match")
    expect line_on(tab) == "2723214" and tab.count(css(".trophy")) == 0

    tab.click("Replay game 2")
    expect line_on(tab) == "272152732" and totals(tab) == ["0", "2", "2"]
    expect tab.texts(css(".claim .caption")) == ["bo", "cy", "You"]
    tab.click(each("Replay game 3", "Back to game 3"))
    expect line_on(tab) == "272329988" and tab.name_of(css(".trophy")) == "cy won"
    expect tab.is_visible("Turn 3 of 3") and tab.count(css(".replay-notice")) == 0
  })
}

test "the highest total wins a match, and a tie is shared" {
  play(() => {
    people = [joined("ann"), joined("bo")]
    id = begun(people, match_with(2))
    write_all(people, id, first_game + [32])
    expect people[0].send(writing(id, 1, 32, games_seen: 1)) fails e
      and e.message.starts_with("That pair is already on the line.")
    (anns, bos, result, table) = each(
      (15, 98, "You won the match", "You 0 3 3 bo 2 0 2"),
      (19, 18, "You and bo tied the match", "You 0 3 3 bo 2 1 3"),
    )

    tab = people[0].open_tab("/games/{id}")
    for written in [27, anns] { write(tab, written) }
    write_all(people, id, [bos])
    expect becomes_true(5s, () => headline(tab) == result) and by_game(tab) == table
    expect tab.is_visible("Friday · Game 2 of 2 · Match over") and tab.is_visible("Rematch")
  })
}

test "three players keep their rows, and a rematch is a match for those who join it" {
  play(() => {
    people = ["ann", "bo", "cy"].map(name => joined(name))
    id = begun(people, match_with(1))
    bo = people[1].open_tab("/games/{id}")
    color = bo.attribute(css(".standings li:first-child .avatar"), "class")
    expect by_game(bo) == "ann 0 · · 0 You 0 · · 0 cy 0 · · 0"
    for turn, (seat, written) in [
      (0, 32), (1, 14), (2, 27), (1, 14), (2, 27), (0, 32), (2, 32), (0, 99), (1, 88),
    ] {
      people[seat].send(writing(id, turn % 3, written, games_seen: turn / 3))
    }

    expect becomes_true(5s, () => headline(bo) == "cy won the match")
    expect by_game(bo) == "ann 0 0 0 0 You 1 1 0 2 cy 1 1 1 3"
    expect bo.attribute(css(".standings li:first-child .avatar"), "class") == color

    bo.click("Rematch")
    again = seated_in_rematch(people[0], id)
    expect becomes_true(5s, () => bo.is_visible("Remove ann")) and bo.is_visible("A match")
    bo.click("Begin the game")
    expect bo.address() == "/games/{again}" and bo.is_visible("Game 1 of 2")
    expect headline(bo) == "Your turn"
  })
}

test "a player is told that they'd resign from the whole match, which goes on without them" {
  play(() => {
    people = ["ann", "bo", "cy"].map(name => joined(name))
    id = begun(people, match_with(1))
    write_all(people, id, [32, 14])
    (ann, cy) = (people[0].open_tab("/games/{id}"), people[2].open_tab("/games/{id}"))
    cy.click("Resign")
    expect cy.has_text(css("dialog"), "This resigns from the whole match.")
    cy.click("Yes, resign")
    expect cy.is_visible("Game 2 of 3") and not cy.is_visible("Write it")

    people[1].send(writing(id, 0, 27, games_seen: 1))
    write(ann, 15)
    expect ann.is_visible("Game 3 of 3") and ann.texts(css(".history .turn")) == ["cy sat out"]
    write(ann, 32)
    people[1].send(writing(id, 2, 14, games_seen: 2))
    expect becomes_true(5s, () => headline(cy) == "ann and bo tied the match")
    expect by_game(cy) == "ann 1 1 1 3 bo 1 1 1 3 You 0 0 0 0"
    cy.click("Games")
    expect cy.texts(css("tbody tr > :is(:nth-child(3), :nth-child(4))")) == ["Resigned", "0"]
  })
}

test "the last player left wins the match at once, even from behind" {
  play(() => {
    people = [joined("ann"), joined("bo")]
    id = begun(people, match_with(2))
    (pairs, table) =
      each((first_game + [32, 27, 15], "You 0 1 1 bo 2 0 2"), (List<Int>(), "You 0 · 0 bo 0 · 0"))

    write_all(people, id, pairs)
    people[1].send(Server.moves.resign(id))
    tab = people[0].open_tab("/games/{id}")
    expect headline(tab) == "You won the match" and by_game(tab) == table
    expect tab.texts(css(".standings .winner .name")) == ["You"] and tab.is_visible("Rematch")
  })
}

test "a skip that ends a game starts the next one's clock, and a late pair misses it" {
  set_time_limit(2m)
  play(() => {
    people = [joined("ann"), joined("bo")]
    id = begun(people, match_with(1))
    write_all(people, id, [32])
    (ann, bo) = (people[0].open_tab("/games/{id}"), people[1].open_tab("/games/{id}"))
    wait(121s)
    choose(bo, 14)
    bo.set_network(:late_request(3s))
    bo.click("Write it")
    ann.click("Skip bo")
    expect headline(ann) == "bo's turn" and ann.is_visible("2:00 left")
    expect becomes_true(10s, () => bo.has_text(css("body"), "The game has moved on"))
    expect duels_of(people[0], id)[1].turns.is_empty()

    expect becomes_true(2m, () => ann.is_visible("0:01 left")) and not ann.is_visible("Skip bo")
    expect people[0].send(Server.moves.skip(id, 0, 1)) fails e
      and e.message == "Their time isn't up yet."
    wait(1s)
    ann.click("Skip bo")
    write(ann, 27)
    expect headline(ann) == "You won the match" and totals(ann) == ["2", "0"]
  })
}
