// The top of the page: its title, the range's name, and the buttons that aren't moves.
import browser
import icons { Icon }
import widgets/toasts
import ../game
import ../words
import ./chooser { Chooser }
import ./help { Help }

pub view Masthead() {
  var is_choosing = false
  var is_helping = false

  <header>
    <hgroup>
      <h1>"Climbing From Both Sides"</h1>
      <p>"Place each height from 1 to {game.size} once in every row and column."</p>
    </hgroup>
    <div class="controls">
      <p class="range">
        <b>{words.range_name(game.ticket)}</b> <small>{words.ticket_summary(game.ticket)}</small>
      </p>
      <button
        class="icon ghost"
        aria-label="Copy a link to this range"
        data-tip="Copy a link to this range"
        on.click={copy_link()}
      >
        <Icon name={icons.link}/>
      </button>
      <button
        class="icon ghost"
        aria-label="How to play"
        data-tip="How to play"
        on.click={@is_helping = true}
      >
        <Icon name={icons.circle_help}/>
      </button>
      <button class="primary" on.click={@is_choosing = true}>"New range"</button>
    </div>
  </header>
  if @is_choosing { <Chooser on.close={@is_choosing = false}/> }
  if @is_helping { <Help on.close={@is_helping = false}/> }
}

action copy_link() {
  skip if running

  link = "{window.location.origin}{window.location.pathname}?range={game.ticket.code()}"
  if await Clipboard.write(link) {
    toasts.show(words.link_copied, kind: :success)
  } else {
    toasts.show(words.link_not_copied(link), kind: :warning, duration: 30s)
  }
}
