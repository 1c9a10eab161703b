// Scenes run the real main on a simulated network, disk and clock.
import tasks
import server/scenarios
import ./helpers/people { joined }  // so that stet eval has it

// Starts the server and runs a scene.
pub fn play(scene: fn()) {
  settings: [Str] = [
    "SMTP={scenarios.mail_relay_address("smtp")}",
    "MAIL_FROM=app@example.com",
    "SITE_URL=https://app.example",
  ]

  scenarios.run(main, settings: settings, scene)
}

// Makes these calls at the same time. A scene is only tried in about ten orders, so give its test a
// parameter, such as `_order`, and each generated value is tried in another.
pub fn at_once<T: Owned, E>(count: Size, call: concurrent fn(Int) -> T fails E) -> List<T> {
  simulate(only: [], () => tasks.map_index(count, i => call(i)))
}
