// On a phone, a card may be off the edge of the screen.
import browser

// Brings the tools, the map and a card onto the screen, and again whenever the phone is turned. If
// they can't all fit, the later ones win. It runs until its task is stopped.
pub fn keep_with_map(card: Str, only_on_small_screen: Bool = false) {
  loop {
    await next_draw()
    if not only_on_small_screen or is_small_screen() {
      for id in ["tools", "stage", card] { Window.scroll_into_view(id) }
    }

    _ = await window.match_media("(orientation: landscape)").next_change()
  }
}

// site/phone.css says which screens are small.
fn is_small_screen() -> Bool {
  style = window.get_computed_style(document.document_element)
  style.get_property_value("--is-small-screen") == "true"
}
