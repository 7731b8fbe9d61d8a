// Climbing From Both Sides. The rules are in rules/, the state is in game.stet, and the drawing is
// in views/.
import widgets/toasts
import widgets/tooltips
import ./address
import ./game
import ./keys
import ./taps
import ./views/board { Board }
import ./views/finale { Finale, SummitCard }
import ./views/guide { Guide }
import ./views/hint { HintCard }
import ./views/keypad { Keypad }
import ./views/masthead { Masthead }
import ./views/stage { Stage }
import ./views/toolbar { Toolbar }
import ./words

view Page() {
  <div class="page" on.mount={taps.watch()} on.keydown={keys.press(event)}>
    <Masthead/>
    if address.is_link_broken {
      <p class="alert warning" role="alert">{words.broken_link}</p>
    }
    if game.saves.damage is some(damage) {
      <div class="alert warning damage" role="alert">
        <p>{words.damage_report(damage)}</p>
        <button class="small" on.click={game.saves.dismiss_damage()}>"Dismiss"</button>
      </div>
    }
    <main>
      <section class="play">
        if game.is_finished {
          <Finale key={game.ticket}/>
        } else {
          // Another range has its own cursor, so it mustn't inherit the focused cell.
          <Stage><Board key={game.ticket}/></Stage>
          <Keypad/>
          <Toolbar/>
        }
      </section>
      <aside>
        if game.open_hint is some(open) { <HintCard open={open}/> }
        if game.is_finished { <SummitCard/> }
        <Guide/>
      </aside>
    </main>
    <toasts.ToastList/>
    <tooltips.Tooltips/>
  </div>
}
