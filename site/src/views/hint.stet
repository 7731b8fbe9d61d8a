// A hint comes in stages: where to look, then why, and only then the heights.
import icons { Icon }
import ../game
import ../rules/climb { Hint }
import ../rules/deduction { Finding }
import ../words

pub view HintCard(hint: Hint) {
  // On a phone, the card may be below the edge of the screen.
  task come_into_view { Window.scroll_into_view("hint") }

  <section id="hint" class="card hint" aria-label="Hint">
    <Icon name={icons.lightbulb} class="lamp"/>
    <div class="advice" role="status">
      match hint {
        :mistake(cell) => {
          <p>
            "The {game.climb.entries.at(cell)} in {words.cell_name(cell)} doesn’t belong there."
          </p>
          <button on.click={game.follow_hint()}>"Take it out"</button>
        }
        :next_step(finding) => if game.is_hint_explained {
          <Reasoning finding={finding}/>
          <button autofocus on.click={game.follow_hint()}>"Write it in"</button>
        } else {
          <p>
            "Look at " <b>{words.line_name(finding.line)}</b> ". "
            "You can work out {finding.steps.size.with_noun("height", "heights")} there."
          </p>
          <button on.click={game.ask_for_hint()}>"Show me why"</button>
        }
      }
    </div>
    <button class="icon small ghost" aria-label="Close the hint" on.click={game.close_hint()}>
      <Icon name={icons.x}/>
    </button>
  </section>
}

view Reasoning(finding: Finding) {
  <p>{words.reasoning(finding)}</p>
  <ul class="orders">
    for order in finding.orders key order {
      <li>
        for step, height in order key step {
          <span class.agreed={finding.steps.has(step)}>{height}</span>
        }
      </li>
    }
  </ul>
}
