// On a phone, the cards are below the map, and may be below the edge of the screen.

// Brings the tools, the map and a card onto the screen. If they can't all fit, the later ones win.
pub fn show_with_map(card: Str) {
  await next_draw()
  for id in ["tools", "stage", card] { Window.scroll_into_view(id) }
}

// This is the width at which app.css changes its layout.
pub fn is_one_column() -> Bool { Window.matches_media("(width < 56rem)") }
