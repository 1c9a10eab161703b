// What a player can see at once on a phone. These measure the page, so they run in Chromium.
import test_tabs { BrowserTab, css }
import server/scenarios { TestClient }
import ../share/setup { Setup }
import ./account { joined }
import ./board { scores }
import ./lobby { friday }
import ./main { play }
import ./moves { begun, write_all }

with scenarios, test_tabs

fn open_on_phone(person: TestClient, address: Str) -> BrowserTab {
  tab = person.open_tab("/rules")
  tab.resize(390, 800)
  tab.visit(address)
  tab
}

// The part of the window that's between the bars at its top and its foot.
fn clear_span(tab: BrowserTab) -> (F64, F64) {
  top_bar = tab.bounding_box(css(".shell > header"))
  (max(0.0, top_bar.y + top_bar.height), tab.bounding_box(css(".shell nav")).y)
}

fn is_in_view(tab: BrowserTab, selector: Str) -> Bool {
  (top, foot) = clear_span(tab)
  tab.bounding_boxes(css(selector)).all(box => {
    box.y >= top and box.y + box.height <= foot and box.x >= 0.0 and box.x + box.width <= 390.0
  })
}

const whole_turn = ".keys button, .preview, .preview *, #write"

// Opens Ann's screen, when it's her turn after seven pairs.
fn after_seven_pairs() -> BrowserTab {
  people = [joined("ann"), joined("bo")]
  id = begun(people, Setup { ..friday, rounds: 6 })
  write_all(people, id, [32, 27, 13, 41, 24, 19, 55])
  open_on_phone(people[0], "/games/{id}")
}

test "a game opens with its scores in view" {
  set_time_limit(2m)
  play(() => {
    tab = after_seven_pairs()
    expect scores(tab) == ["1", "4"] and is_in_view(tab, ".score")
  })
}

test "after two taps, the keys, the preview and Write it are in view together" {
  set_time_limit(2m)
  play(() => {
    tab = after_seven_pairs()
    for key in ["Count 3", "Digit 5"] { tab.tap(key) }
    expect tab.has_text(css(".preview"), "“The line has exactly three fives.” true")
    expect tab.has_text(css(".preview"), "With this pair it would have 3.")
    expect is_in_view(tab, whole_turn)
  })
}
