// What takes the place of the map and the keypad once the puzzle is solved.
import icons { Icon }
import ../address
import ../game
import ../words
import ./board { Board }
import ./range { Range }
import ./stage { Stage }

pub view Finale() {
  var shows_map = false
  var degrees = 30.0

  // On a phone, the last move may have been made with the map scrolled away.
  task come_into_view { Window.scroll_into_view("stage") }

  <Stage>
    if @shows_map { <Board/> } else { <div class="sky"><Range degrees={edit @degrees}/></div> }
  </Stage>
  <div class="viewing">
    <div class="segmented" role="group" aria-label="View">
      <button aria-pressed={not @shows_map} on.click={@shows_map = false}>"Range"</button>
      <button aria-pressed={@shows_map} on.click={@shows_map = true}>"Map"</button>
    </div>
    <Icon name={icons.rotate_3d}/>
    <input
      type="range"
      aria-label="Turn the range"
      min="-180"
      max="180"
      disabled={@shows_map}
      value={edit @degrees}
    />
  </div>
}

pub view SummitCard() {
  <section class="card summit" role="status">
    <h2><Icon name={icons.flag}/>"Summit!"</h2>
    <p>
      "You’ve mapped " <i>{words.range_name(game.ticket)}</i>
      ", and every clue is exact. Drag the range to turn it, or select a clue to follow its team."
    </p>
    <div class="row">
      <button
        class="primary"
        on.click={address.set_out(game.ticket.size, game.ticket.grade, game.ticket)}
      >
        "Another like this"
      </button>
      // It empties the map, so taps.stet holds back a second tap that lands here.
      <button data-second-tap-guard="" on.click={game.start_over()}>"Climb it again"</button>
    </div>
  </section>
}
