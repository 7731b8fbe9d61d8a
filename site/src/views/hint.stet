// A hint comes in stages: where to look, then why, and only then a change.
import icons { Icon }
import ../game
import ../open_hint { OpenHint }
import ../rules/deduction { Finding }
import ../words
import ./reasons { Reasons }
import ./scrolling { next_turn_of_phone, show_with_map }

pub view HintCard(open: OpenHint) {
  // A selected clue's report comes between the map and this card, and has the screen until it goes.
  task come_into_view {
    run while game.selected_team is none
    restart on open.times_asked, open.reason_index

    loop {
      await show_with_map("hint")
      await next_turn_of_phone()
    }
  }

  <section id="hint" class="card hint" aria-label="Hint">
    <Icon name={icons.lightbulb} class="lamp"/>
    <div class="advice" role="status">
      match open.hint {
        :mistake(cell) => {
          <p>
            "The {game.climb.entries.at(cell)} in {words.cell_name(cell)} doesn’t belong there."
          </p>
          <button class="follow" on.click={game.follow_hint()}>"Take it out"</button>
        }
        :wrong_notes(cell) => {
          <p>"The notes in {words.cell_name(cell)} leave out its height."</p>
          <button class="follow" on.click={game.follow_hint()}>"Clear them"</button>
        }
        :only_height(mark) => if open.is_explained() {
          <p>"Only the {mark.height} is left for {words.cell_name(mark.cell)}."</p>
          <WriteItIn/>
        } else {
          <LookAt place={words.cell_name(mark.cell)}>"It has only one candidate."</LookAt>
        }
        :only_place(line, mark) => if open.is_explained() {
          <p>"The {mark.height} has only one place in {words.line_name(line)}."</p>
          <WriteItIn/>
        } else {
          <LookAt place={words.line_name(line)}>"One of its heights has only one place."</LookAt>
        }
        :ruling(ruling) => if open.is_explained() {
          <Reasons ruling={ruling} index={open.reason_index}/>
        } else {
          <LookAt place={words.approach(ruling.team)}>
            "Its clue rules out {ruling.reasons.size.with_noun("candidate", "candidates")}."
          </LookAt>
        }
        :next_step(finding) => if open.is_explained() {
          <p>{words.orders_that_fit(finding)}</p>
          <div class="listing"><OrderList finding={finding}/><WriteItIn/></div>
        } else {
          <LookAt place={words.line_name(finding.line)}>
            "You can work out {finding.positions.size.with_noun("height", "heights")} there."
          </LookAt>
        }
      }
    </div>
    <button
      class="icon small ghost dismiss"
      aria-label="Close the hint"
      on.click={game.close_hint()}
    >
      <Icon name={icons.x}/>
    </button>
  </section>
}

view LookAt(place: Str, children: view()) {
  <p>"Look at " <b>{place}</b> ". " children()</p>
  <button on.click={game.ask_for_hint()}>"Show me why"</button>
}

view WriteItIn() {
  <button class="follow" autofocus on.click={game.follow_hint()}>"Write it in"</button>
}

view OrderList(finding: Finding) {
  <ul class="orders">
    for order in finding.orders key order {
      <li>
        for position, height in order key position {
          <span class.agreed={finding.positions.has(position)}>{height}</span>
        }
      </li>
    }
  </ul>
}
