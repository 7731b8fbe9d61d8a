// On a phone, a card may be off the edge of the screen.
import browser

// Brings the tools, the map and a card onto the screen. If they can't all fit, the later ones win.
pub fn show_with_map(card: Str) {
  await next_draw()
  for id in ["tools", "stage", card] { Window.scroll_into_view(id) }
}

pub fn next_turn_of_phone() {
  _ = await window.match_media("(orientation: landscape)").next_change()
}

// These are the sizes at which app.css changes its layout.
pub fn is_small_screen() -> Bool { Window.matches_media("(width < 56rem), (height < 30rem)") }
