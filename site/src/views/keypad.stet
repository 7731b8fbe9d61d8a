// The buttons under the map, for entering heights.
import icons { Icon }
import ../game
import ./contours { tint }

pub view Keypad() {
  live is_locked = not game.climb.is_free(game.cursor)

  <div class="keypad" role="group" aria-label="Heights">
    for height in 1..=game.size {
      <button
        class="key"
        style.--tint="var(--land-{tint(height, game.size)})"
        aria-label="Height {height}"
        disabled={@is_locked}
        on.click={game.enter(height)}
      >
        {height}
      </button>
    }
    <button aria-label="Erase" disabled={@is_locked} on.click={game.erase()}>
      <Icon name={icons.eraser}/>
    </button>
  </div>
}
