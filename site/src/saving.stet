// Keeps the logbook in the browser's storage, and tries again when a save fails.
import json
import storage
import ./rules/logbook { Change, Damage, Logbook }

const storage_key = "logbook"

// `on.update` runs whenever the logbook may have gained another tab's moves. That includes each
// save of this tab's, since it may have missed one of theirs.
pub helper keeper(on.update) {
  live slot = storage.slot(
    storage_key,
    Logbook(),
    from_text: Logbook.from_text,
    shows_notice: false,
    on.outside_change: hear_of_other_save(),
  )

  pub live logbook = @slot.value
  var text_at_load = Storage.get(:local, storage_key)

  // What the player is told couldn't be read, until they dismiss it.
  pub var damage: Damage? = @logbook.damage

  var unsaved = List<Change>()
  pub live has_unsaved_moves = not @unsaved.is_empty()
  tested claim @has_unsaved_moves == @slot.has_failed

  fn hear_of_other_save() {
    if @logbook.damage is not none { @damage = @logbook.damage }
    on.update()
  }

  pub fn dismiss_damage() { @damage = none }

  pub fn save(change: Change) {
    @slot.change(it => it.save(change))
    if @slot.has_failed {
      keep_unsaved(change)
      save_again()
    } else {
      @unsaved.clear()
    }

    on.update()
  }

  // A run of moves is kept as one change, so that the list stays short if saving never works.
  fn keep_unsaved(change: Change) {
    // Neither end of the run need show that the map was finished, but the logbook remembers.
    is_climbed = @logbook.find(change.after.puzzle.ticket)?.is_climbed() else false
    latest = Change { ..change, was_ever_finished: is_climbed }
    if @unsaved.last()?.joined_to(latest) is some(run) {
      @unsaved[@unsaved.size - 1] = run
    } else {
      @unsaved.push(latest)
    }
  }

  // After a failure, the slot won't take in another tab's save, or write over it. So this reads it,
  // and adds our changes. It leaves alone what a newer page may have saved.
  fn save_again() {
    text = Storage.get(:local, storage_key) else json.encode(Logbook())
    var newest = Logbook.from_text_unless_newer(text, text == @text_at_load) else return
    for change in @unsaved { newest.save(change) }
    @slot.set(newest)
    if not @slot.has_failed { @unsaved.clear() }
  }

  // The move that failed may be the last, as when it finishes the map.
  task keep_trying_to_save {
    run while @slot.has_failed

    loop {
      await sleep(5s)
      save_again()
      on.update()
    }
  }
}
