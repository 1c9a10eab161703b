// What a player can see at once in a window that's wider than a phone. These run in Chromium.
import test_tabs { BrowserTab, css }
import server/scenarios { TestClient }
import ./board { choose, headline }
import ./lobby { gathered }
import ./main { play }
import ./moves { begun }
import ./player_names { called }

with scenarios, test_tabs

data Screen { tab: BrowserTab, width: Int, height: Int }

fn Screen.new(person: TestClient, address: Str, size: (Int, Int)) -> Screen {
  tab = person.open_tab("/rules")
  tab.resize(size.0, size.1)
  tab.visit(address)
  Screen { tab, width: size.0, height: size.1 }
}

// Whether all of the target is in the window, and clear of the top bar.
fn Screen.shows(self, target: Str) -> Bool {
  (box, bar) = (@tab.bounding_box(target), @tab.bounding_box(css(".shell > header")))
  box.y >= max(0.0, bar.y + bar.height)
    and box.y + box.height <= F64(@height)
    and box.x >= 0.0
    and box.x + box.width <= F64(@width)
}

fn Screen.scroll_by(self, distance: F64) { @tab.scroll_by(css(".shell > header"), 0.0, distance) }

// Scrolls until the target is only just above the foot of the window.
fn Screen.scroll_to(self, target: Str) {
  box = @tab.bounding_box(target)
  @scroll_by(box.y + box.height + 2.0 - F64(@height))
}

fn six_players() -> List<TestClient> { called(["Ann", "Bo", "Cy", "Di", "Ed", "Flo"]) }

test "a host who scrolled down to begin the game sees that it's their turn" {
  set_time_limit(2m)
  play(() => {
    people = six_players()
    screen = Screen(people[0], "/games/{gathered(people)}", (1280, 800))
    screen.scroll_by(2000.0)
    screen.tab.click("Begin the game")
    expect headline(screen.tab) == "Your turn" and screen.shows(css("h1"))
  })
}

test "the time left is in view with Write it, on a laptop and on a phone that's on its side" {
  set_time_limit(2m)
  play(() => {
    people = six_players()
    screen = Screen(people[0], "/games/{begun(people)}", each((1280, 800), (844, 390)))
    choose(screen.tab, 32)
    screen.scroll_to("Write it")
    expect screen.tab.is_visible(css(".composer .clock"))
    expect screen.shows("Write it") and screen.shows(css(".composer .clock"))

    screen.tab.visit("/practice")
    expect screen.tab.is_visible("Write it") and screen.tab.count(css(".clock")) == 0
  })
}
