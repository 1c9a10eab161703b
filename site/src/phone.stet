// A phone has no room for a whole game, so the page scrolls to the part that's needed next.

// The style sheets have the same width.
pub fn is_phone() -> Bool { Window.matches_media("(max-width: 40rem)") }

pub fn bring_into_view(id: Str) {
  if is_phone() { Window.scroll_into_view(id) }
}
