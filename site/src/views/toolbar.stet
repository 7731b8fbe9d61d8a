// The row of tools under the keypad. Those that make a move have the attribute by which taps.stet
// holds back a second tap.
import icons { Icon }
import ../game

pub view Toolbar() {
  <div id="tools" class="toolbar" role="group" aria-label="Tools">
    <button class="ghost" aria-pressed={game.is_noting} on.click={game.toggle_notes()}>
      <Icon name={icons.pencil}/>"Notes"
    </button>
    <button
      class="ghost"
      data-second-tap-guard=""
      disabled={not game.can_fill_notes}
      on.click={game.fill_notes()}
    >
      <Icon name={icons.grip}/>"Fill notes"
    </button>
    <button class="ghost" on.click={game.ask_for_hint()}>
      <Icon name={icons.lightbulb}/>"Hint"
    </button>
    <button
      class="ghost"
      data-second-tap-guard=""
      disabled={not game.can_undo}
      on.click={game.undo_move()}
    >
      <Icon name={icons.undo_2}/>"Undo"
    </button>
    <button
      class="ghost"
      data-second-tap-guard=""
      disabled={not game.can_redo}
      on.click={game.redo_move()}
    >
      <Icon name={icons.redo_2}/>"Redo"
    </button>
    <button
      class="ghost"
      data-second-tap-guard=""
      disabled={game.climb.is_untouched()}
      on.click={game.start_over()}
    >
      <Icon name={icons.rotate_ccw}/>"Start over"
    </button>
  </div>
}
