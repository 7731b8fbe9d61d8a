// The rules in full, with some first moves and the keys.
import widgets/dialog
import widgets/shortcuts
import ../game
import ../keys

pub view Help(on.close) {
  <dialog.Dialog class="help" aria-label="How to play" on.close={on.close()}>
    <h2 tabindex="-1" autofocus>"How to play"</h2>
    <ul>
      <li>
        "Place each height from 1 to {game.size} once in every row and column. Those in dark circles are given."
      </li>
      <li>
        "A team sets out from each clue. It may skip any peaks, high or low, but each camp must be higher than its last. "
        "The clue is exactly the most camps it could make."
      </li>
      <li>
        "A clue turns red when its team can make too many camps, or can no longer make enough. Select it to see why."
      </li>
      <li>"Every range has one answer, and you can find it a line at a time, without guessing."</li>
    </ul>
    <h3>"Where to start"</h3>
    <ul>
      <li>"A clue of {game.size} climbs all the way, and a clue of 1 only goes down."</li>
      <li>
        "With a clue of {game.size - 1}, all the peaks but one are in rising order. Which is the odd one out?"
      </li>
      <li>"With a clue of 2, no three peaks rise, however far apart they are."</li>
    </ul>
    <div class="wide-only">
      <h3>"Keys"</h3>
      <p>"The arrows move, a number enters a height, and Backspace erases it."</p>
      <shortcuts.Sheet commands={keys.commands}/>
    </div>
    <footer><button class="primary" on.click={on.close()}>"Got it"</button></footer>
  </dialog.Dialog>
}
