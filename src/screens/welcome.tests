// Scenes of what a visitor sees: the example, the rules, and the form for signing in again.
import test_tabs { css, open_tab }
import server/scenarios { becomes_true }
import ../helpers/board { colored }
import ../helpers/people { joined, reset_password, sign_in_by_form }
import ../main { play }

with scenarios

test "the example's colors agree with its story" with test_tabs {
  play(() => {
    tab = open_tab(each("/", "/rules"))
    expect colored(tab, "exact") == ["32"] and tab.texts(css(".lit")) == ["2", "2", "2"]
    tab.click("Next move")
    expect colored(tab, "exact") == ["32"] and colored(tab, "short") == ["37"]
    tab.click("Next move")
    expect colored(tab, "exact") == ["37"] and colored(tab, "over") == ["32", "27"]
    tab.click("Next move")
    expect colored(tab, "exact") == ["37", "52"]
    expect tab.texts(css(".claim .caption")) == ["Ann", "Bo", "Bo", "Ann"]
  })
}

test "How to play explains matches" with test_tabs {
  play(() => {
    tab = open_tab("/rules")
    expect tab.is_visible("Matches")
      and tab.has_text(css("main"), "the highest total wins the match")
  })
}

test "someone whose session has ended is asked to sign in again" with test_tabs {
  play(() => {
    tab = joined("ann").open_tab("/")
    reset_password("ann", "another-password")
    if each(false, true) { tab.reload() }
    expect becomes_true(1m, () => tab.is_visible("Sign in"))
    sign_in_by_form(tab, "ann", "another-password")
    expect becomes_true(5s, () => tab.is_visible("You have no games yet."))
  })
}
