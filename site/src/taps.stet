// A tap can put another button under the finger, by closing a dialog or moving the page. If that
// button has the attribute `data-second-tap-guard`, a second tap on the spot doesn't reach it.
import browser

const guarded = "[data-second-tap-guard]"
const pause = 2s
const finger_radius = 24.0  // Taps within this many pixels are on one spot.

data ScreenPoint { x: F64, y: F64 }
data ShownButton { button: Element, corner: ScreenPoint }

data Tap {
  point: ScreenPoint,
  time: MonotonicTime,
  pressed: Element?,
  before: List<ShownButton>,
  after: List<ShownButton>? = none,  // It's none until the player next does something.
}

var recent = List<Tap>()

// These listeners hear an event before any handler does, even in a dialog.
pub fn watch() {
  document.on_click(event => guard_click(event), capture: true)
  document.on_pointerdown(_ => end_last_tap(), capture: true)
  document.on_wheel(_ => end_last_tap(), capture: true, passive: true)
  document.on_keydown(_ => end_last_tap(), capture: true)
}

fn guard_click(click: browser.PointerEvent) {
  if click.detail == 0 { return }  // It came from the keyboard.
  (point, time) = (ScreenPoint { x: click.client_x, y: click.client_y }, Clock.monotonic())
  pressed = click.target?.as<Element>()?.closest(guarded)
  @recent.retain(tap => time - tap.time < pause)
  if pressed is some(button) and @recent.any(tap => tap.is_near(point) and tap.brought(button)) {
    click.stop_propagation()
  } else {
    @recent.push(Tap { point, time, pressed, before: buttons_shown_near(point) })
  }
}

// Whatever moves from now on isn't the last tap's doing. The player may be about to scroll.
fn end_last_tap() {
  if @recent.last() is some(tap) and tap.after is none {
    @recent[@recent.size - 1].after = buttons_shown_near(tap.point)
  }
}

fn Tap.is_near(self, point: ScreenPoint) -> Bool {
  (point.x - @point.x).hypot(point.y - @point.y) <= finger_radius
}

// Whether this tap moved or uncovered a button, other than the one that it pressed.
fn Tap.brought(self, button: Element) -> Bool {
  corner = corner_of(button, @after else [])
  corner is not none and corner != corner_of(button, @before) and not button.is_same_node(@pressed)
}

fn corner_of(button: Element, shown: [ShownButton]) -> ScreenPoint? {
  shown.first_where(it => button.is_same_node(it.button))?.corner
}

// Where each guarded button is, if its nearest part to a spot is on the screen and uncovered.
fn buttons_shown_near(point: ScreenPoint) -> List<ShownButton> {
  var shown = List<ShownButton>()
  for button in document.query_selector_all(guarded) {
    box = button.get_bounding_client_rect()
    x = point.x.clamp(box.left + 1.0, box.right - 1.0)
    y = point.y.clamp(box.top + 1.0, box.bottom - 1.0)
    top = document.element_from_point(x, y) else continue

    // What shows at a round corner is the element behind.
    if button.contains(top) or top.contains(button) {
      shown.push(ShownButton { button, corner: ScreenPoint { x: box.x, y: box.y } })
    }
  }

  shown
}
