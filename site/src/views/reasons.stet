// Why a clue rules out its candidates, one at a time.
import icons { Icon }
import ../game
import ../rules/chain { best_chain }
import ../rules/ways { Reason, Ruling }
import ../words
import ./profile { Ascent, Profile, Spotlight, facing }

pub view Reasons(ruling: Ruling, index: Int) {
  // While the focus is here, the arrows aren't the map's.
  fn press(key: KeyEvent) {
    if key.ctrl or key.meta or key.alt { return }
    match key.key {
      "ArrowLeft" => game.turn_reason(-1)
      "ArrowRight" => game.turn_reason(1)
      else => return
    }

    key.prevent_default()
    key.stop_propagation()
  }

  if ruling.reasons.get(index) is some(reason) {
    <Way ruling={ruling} reason={reason}/>
  }
  <div class="steps" on.keydown={press(event)}>
    if ruling.reasons.size > 1 {
      <button class="icon" aria-label="Previous reason" on.click={game.turn_reason(-1)}>
        <Icon name={icons.chevron_left}/>
      </button>
      <span class="position">"{index + 1} of {ruling.reasons.size}"</span>
      <button class="icon" aria-label="Next reason" on.click={game.turn_reason(1)}>
        <Icon name={icons.chevron_right}/>
      </button>
    }
    <button class="follow" autofocus on.click={game.follow_hint()}>"Rule them out"</button>
  </div>
}

view Way(ruling: Ruling, reason: Reason) {
  live (line, heading) = (ruling.team.line, ruling.team.heading)
  live seen = facing(reason.way, @heading)
  live camps = best_chain(@seen)

  <div class="way">
    <Profile
      heights={reason.way}
      ghosts={[]}
      label={words.way_label(@line, reason.way, @camps.map(position => @seen[position]))}
    >
      <Ascent heights={@seen} camps={@camps} heading={@heading} clue={ruling.clue} look={:plain}/>
      <Spotlight position={@line.position_of(reason.mark.cell)} heights={reason.way}/>
    </Profile>
  </div>
}
