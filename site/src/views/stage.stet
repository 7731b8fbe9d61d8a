// The place of the map or the risen range, which is on the screen whenever a move is being made.
import ../game
import ../words

pub view Stage(children: view()) {
  <div id="stage" class="frame">
    <div class="stage">children()</div>
    <UnsavedNotice/>
  </div>
}

pub view UnsavedNotice() {
  if game.saves.has_unsaved_moves {
    <p class="unsaved" role="alert">{words.not_saved}</p>
  }
}
