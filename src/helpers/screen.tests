// Measures what's in view in a window of some size. A test that uses this runs in Chromium.
import test_tabs { BrowserTab, css }
import server/scenarios { TestClient }
import ../../share/setup { Setup }
import ./people { joined }
import ./requests { begun, write_all }
import ./samples { friday }

// A width and a height.
pub const phone = (390, 800)

pub data Screen { tab: BrowserTab, width: Int, height: Int }

// The window has its size before the address opens, since a game scrolls as it does.
pub fn Screen.new(person: TestClient, address: Str, size: (Int, Int)) -> Screen {
  tab = person.open_tab("/rules")
  tab.resize(size.0, size.1)
  tab.visit(address)
  Screen { tab, width: size.0, height: size.1 }
}

// The part of the window that's below the top bar, and on a phone above the one at its foot.
fn Screen.clear_span(self) -> (F64, F64) {
  top_bar = @tab.bounding_box(css(".shell > header"))
  foot = if @width <= 640 { @tab.bounding_box(css(".shell nav")).y } else { F64(@height) }
  (max(0.0, top_bar.y + top_bar.height), foot)
}

// Whether something matches the target, and all that does is wholly in view.
pub fn Screen.shows(self, target: Str) -> Bool {
  (boxes, (top, foot)) = (@tab.bounding_boxes(target), @clear_span())
  not boxes.is_empty() and boxes.all(box => {
    box.y >= top
      and box.y + box.height <= foot
      and box.x >= 0.0
      and box.x + box.width <= F64(@width)
  })
}

pub fn Screen.scroll_by(self, distance: F64) { @tab.scroll_by(css(".shell nav"), 0.0, distance) }

pub type Edge = top | foot

// Scrolls until the target is only just in view, as far as the page allows.
pub fn Screen.scroll_to(self, target: Str, edge: Edge) {
  (box, (top, foot)) = (@tab.bounding_box(target), @clear_span())
  @scroll_by(if edge is :top { box.y - top - 2.0 } else { box.y + box.height - foot + 2.0 })
}

// Opens Ann's screen on a phone, when it's her turn after seven pairs.
pub fn after_seven_pairs() -> Screen {
  people = [joined("ann"), joined("bo")]
  id = begun(people, Setup { ..friday, rounds: 6 })
  write_all(people, id, [32, 27, 13, 41, 24, 19, 55])
  Screen(people[0], "/games/{id}", phone)
}
