// The rules in full, with some first moves and the keys.
import widgets/dialog
import widgets/shortcuts
import ../game
import ../keys

pub view Help(on.close) {
  <dialog.Dialog class="help" aria-label="How to play" on.close={on.close()}>
    <h2 tabindex="-1" autofocus>"How to play"</h2>
    <ul>
      <li>
        "Place each height from 1 to {game.size} once in every row and column. Those in dark circles are given."
      </li>
      <li>
        "A team sets out from each clue. It may skip any peaks, high or low, but each camp must be higher than its last. "
        "The clue is exactly the most camps it could make."
      </li>
      <li>
        "A clue turns red when its team can make too many camps, or can no longer make enough. Select it to see why."
      </li>
      <li>"Every range has one answer, and you can find it a line at a time, without guessing."</li>
    </ul>
    <h3>"Where to start"</h3>
    <ul>
      <li>"A clue of {game.size} climbs all the way, and a clue of 1 only goes down."</li>
      <li>
        "With a clue of {game.size - 1}, all the peaks but one are in rising order. Which is the odd one out?"
      </li>
      <li>"With a clue of 2, no three peaks rise, however far apart they are."</li>
    </ul>
    <h3>"Notes"</h3>
    <p>
      "A blank’s " <i>"candidates"</i> " are the heights that aren’t entered in its row or column. "
      "If it has notes, only the noted ones of those count. "
      <b>"Fill notes"</b> " gives every blank that has no notes its candidates. "
      "Each height keeps its own place in the cell."
    </p>
    <h3>"Hints"</h3>
    <p>"A hint is the first of these that applies:"</p>
    <ol>
      <li>"A wrong entry."</li>
      <li>"Notes that leave out their cell’s height."</li>
      <li>"A blank with only one candidate."</li>
      <li>"A height with only one place in a row or a column."</li>
      <li>"A clue that rules out candidates."</li>
      <li>"The few orders that fit a line, whatever your notes say."</li>
    </ol>
    <p>
      "The last four say where to look, and " <b>"Show me why"</b> " gives the reason. "
      "Nothing changes until you follow a hint, and one Undo takes that back."
    </p>
    <h3>"What a clue rules out"</h3>
    <p>
      "A "
      <i>"way"</i>
      " fills a line with each height once, keeping its entries and taking a candidate in each blank. "
      "A clue rules out a candidate if all the ways that use it give the team too few camps, or all give too many."
    </p>
    <p>
      "Show me why marks those candidates in red. The arrows step through their reasons, and each shows a way that comes nearest to the clue. "
      <b>"Rule them out"</b> " leaves each marked cell its other candidates as notes."
    </p>
    <h3>"At the summit"</h3>
    <p>
      "The finished map rises into a range, with its far clues on poles. Select a clue, and the range turns to show that team’s climb from the side."
    </p>
    <div class="wide-only">
      <h3>"Keys"</h3>
      <p>
        "The arrows move, a number enters a height, and Backspace erases it. Among a hint’s reasons, left and right step through them."
      </p>
      <shortcuts.Sheet commands={keys.commands}/>
    </div>
    <footer><button class="primary" on.click={on.close()}>"Got it"</button></footer>
  </dialog.Dialog>
}
