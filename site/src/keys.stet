// The keyboard.
import widgets/shortcuts { Command }
import ./game
import ./views/board { step_cursor }

pub type Action = notes | fill_notes | hint | undo | redo | deselect

pub live commands: List<Command<Action>> = [
  Command { id: :notes, label: "Switch notes on or off", keys: "n" },
  Command { id: :fill_notes, label: "Fill notes", keys: "f" },
  Command { id: :hint, label: "Ask for a hint", keys: "h" },
  Command { id: :undo, label: "Undo", keys: "mod+z" },
  Command { id: :redo, label: "Redo", keys: "mod+shift+z" },
  Command { id: :deselect, label: "Deselect the clue", keys: "escape" },
]

var listener = shortcuts.Listener()

pub fn press(key: KeyEvent) {
  if key.repeat and not goes_on_while_held(key) {
    // The browser would click the focused button again.
    if key.key == "Enter" { key.prevent_default() }
    return
  }

  match @listener.press(key, @commands) {
    some(:notes) => game.toggle_notes()
    some(:fill_notes) => game.fill_notes()
    some(:hint) => game.ask_for_hint()
    some(:undo) => game.undo_move()
    some(:redo) => game.redo_move()
    some(:deselect) => game.deselect()
    none => press_on_map(key)
  }
}

// A second press of most keys takes back the first, or gives a hint away. The arrows, undo and redo
// are the exceptions.
fn goes_on_while_held(key: KeyEvent) -> Bool {
  key.key.starts_with("Arrow") or key.ctrl or key.meta
}

fn press_on_map(key: KeyEvent) {
  if key.ctrl or key.meta or key.alt or key.in_text_field or game.is_finished { return }
  match key.key {
    "ArrowUp" => step_cursor(-1, 0)
    "ArrowDown" => step_cursor(1, 0)
    "ArrowLeft" => step_cursor(0, -1)
    "ArrowRight" => step_cursor(0, 1)
    "Backspace" | "Delete" | "0" => game.erase()
    else => game.enter(key.key.to_int() else return)
  }

  key.prevent_default()
}
