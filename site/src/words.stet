// Wording that has nothing to do with the game.

// Joins items as in "Ann, Bo and Cy".
pub fn listed(items: [Text]) -> Text {
  if items.size <= 1 { return items.join("") }
  "{items[..items.size - 1].join(", ")} and {items[items.size - 1]}"
}
