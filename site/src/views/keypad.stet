// The buttons under the map, for entering heights. Each makes a move, so it has the attribute by
// which taps.stet holds back a second tap.
import icons { Icon }
import ../game
import ../rules/chain { blank }
import ./contours { tint }

pub view Keypad() {
  live is_locked = not game.climb.is_free(game.cursor)
  live has_no_room = game.is_noting and game.climb.entries.at(game.cursor) != blank

  <div class="keypad" class.noting={game.is_noting} role="group" aria-label="Heights">
    for height in 1..=game.size {
      <button
        class="key"
        data-second-tap-guard=""
        style.--tint="var(--land-{tint(height, game.size)})"
        aria-label={if game.is_noting { "Note {height}" } else { "Height {height}" }}
        disabled={@is_locked or @has_no_room}
        on.click={game.enter(height)}
      >
        {height}
      </button>
    }
    <button
      data-second-tap-guard=""
      aria-label="Erase"
      disabled={@is_locked}
      on.click={game.erase()}
    >
      <Icon name={icons.eraser}/>
    </button>
  </div>
}
