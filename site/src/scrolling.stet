// Scrolls a game's screen to the part that's needed next. A phone has no room for all of it.
import page

// The style sheets have the same width.
fn is_phone() -> Bool { Window.matches_media("(max-width: 40rem)") }

pub fn to_new_game() {
  Window.scroll_into_view(if is_phone() { "scores" } else { "headline" })
}

// For a game of a match that the player has picked.
pub fn to_chosen_game(has_replay: Bool) {
  Window.scroll_into_view(if has_replay { "replay" } else { "line" })
}

pub fn to_composer() {
  if is_phone() { Window.scroll_into_view("composer") }
}

// Someone who has scrolled away from the keys is left where they are.
pub fn keep_composer_in_view() {
  if not is_phone() { return }
  (some(whole), some(preview)) = (page.rect("#composer"), page.rect(".preview")) else return
  are_keys_in_window = whole.y > 0.0 and preview.y < F64(Window.size().1)
  if are_keys_in_window { to_composer() }
}
