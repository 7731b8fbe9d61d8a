// A hint comes in stages: where to look, then why, and only then a change.
import icons { Icon }
import ../game
import ../open_hint { OpenHint }
import ../rules/deduction { Finding }
import ../words
import ./reasons { Reasons }
import ./scrolling { keep_with_map }

pub view HintCard(open: OpenHint) {
  // A selected clue's report comes between the map and this card, and has the screen until it goes.
  task come_into_view {
    run while game.selected_team is none
    restart on open.times_asked, open.reason_index

    await keep_with_map("hint")
  }

  <section id="hint" class="card hint" aria-label="Hint">
    <Icon name={icons.lightbulb} class="lamp"/>
    <div class="advice" role="status">
      if not open.is_explained() and words.where_to_look(open.hint) is some(pointer) {
        <p>{pointer.before}<b>{pointer.place}</b>{pointer.after}</p>
        <button on.click={game.ask_for_hint()}>"Show me why"</button>
      } else {
        <p>{words.explanation(open, game.climb.entries)}</p>
        match open.hint {
          :mistake(_) => <Mend label="Take it out"/>
          :wrong_notes(_) => <Mend label="Clear them"/>
          :only_height(_) | :only_place(_, _) => <WriteItIn/>
          :ruling(ruling) => <Reasons ruling={ruling} index={open.reason_index}/>
          :next_step(finding) => {
            <div class="listing"><OrderList finding={finding}/><WriteItIn/></div>
          }
        }
      }
    </div>
    <button
      class="icon small ghost dismiss"
      aria-label="Close the hint"
      on.click={game.close_hint()}
    >
      <Icon name={icons.x}/>
    </button>
  </section>
}

view Mend(label: Str) {
  <button class="follow" on.click={game.follow_hint()}>{label}</button>
}

// It takes the focus, since it takes the place of Show me why.
view WriteItIn() {
  <button class="follow" autofocus on.click={game.follow_hint()}>"Write it in"</button>
}

view OrderList(finding: Finding) {
  <ul class="orders">
    for order in finding.orders key order {
      <li>
        for position, height in order key position {
          <span class.agreed={finding.positions.has(position)}>{height}</span>
        }
      </li>
    }
  </ul>
}
