// A tap can put another button under the finger, by closing a dialog or moving the page. If that
// button makes a move, which its class `move` says, a second tap on the spot doesn't reach it.
import browser

const pause = 2s
const finger_radius = 24.0  // Taps within this many pixels are on one spot.

data Spot { x: F64, y: F64 }
data Place { button: Element, corner: Spot }

data Tap {
  spot: Spot,
  time: MonotonicTime,
  pressed: Element?,
  before: List<Place>,
  after: List<Place>? = none,  // It's none until the player next does something.
}

var recent = List<Tap>()

// These listeners hear an event before any handler does, even in a dialog.
pub fn watch() {
  document.on_click(event => judge(event), capture: true)
  document.on_pointerdown(_ => settle(), capture: true)
  document.on_wheel(_ => settle(), capture: true, passive: true)
  document.on_keydown(_ => settle(), capture: true)
}

fn judge(click: browser.PointerEvent) {
  if click.detail == 0 { return }  // It came from the keyboard.
  (spot, time) = (Spot { x: click.client_x, y: click.client_y }, Clock.monotonic())
  pressed = click.target?.as<Element>()?.closest(".move")
  @recent.retain(tap => time - tap.time < pause)
  if pressed is some(button) and @recent.any(tap => tap.is_near(spot) and tap.brought(button)) {
    click.stop_propagation()
  } else {
    @recent.push(Tap { spot, time, pressed, before: places_from(spot) })
  }
}

// Whatever moves from now on isn't the last tap's doing. The player may be about to scroll.
fn settle() {
  if @recent.last() is some(tap) and tap.after is none {
    @recent[@recent.size - 1].after = places_from(tap.spot)
  }
}

fn Tap.is_near(self, spot: Spot) -> Bool {
  (spot.x - @spot.x).hypot(spot.y - @spot.y) <= finger_radius
}

// Whether this tap moved or uncovered a button, other than the one that it pressed.
fn Tap.brought(self, button: Element) -> Bool {
  corner = corner_of(button, @after else [])
  corner is not none and corner != corner_of(button, @before) and not button.is_same_node(@pressed)
}

fn corner_of(button: Element, places: [Place]) -> Spot? {
  places.first_where(place => button.is_same_node(place.button))?.corner
}

// Where each move's button is, if its nearest part to a spot is on the screen and uncovered.
fn places_from(spot: Spot) -> List<Place> {
  var places = List<Place>()
  for button in document.query_selector_all(".move") {
    box = button.get_bounding_client_rect()
    x = spot.x.clamp(box.left + 1.0, box.right - 1.0)
    y = spot.y.clamp(box.top + 1.0, box.bottom - 1.0)
    top = document.element_from_point(x, y) else continue

    // What shows at a round corner is the element behind.
    if button.contains(top) or top.contains(button) {
      places.push(Place { button, corner: Spot { x: box.x, y: box.y } })
    }
  }

  places
}
