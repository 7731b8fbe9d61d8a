// The keyboard.
import ./game
import ./views/board { step_cursor }

pub fn press(key: KeyEvent) {
  if key.ctrl or key.meta or key.alt or key.in_text_field { return }
  match key.key {
    "ArrowUp" => step_cursor(-1, 0)
    "ArrowDown" => step_cursor(1, 0)
    "ArrowLeft" => step_cursor(0, -1)
    "ArrowRight" => step_cursor(0, 1)
    "Backspace" | "Delete" | "0" => game.erase()
    "Escape" => game.deselect()
    else => game.enter(key.key.to_int() else return)
  }

  key.prevent_default()
}
