// The dialog for starting a new range, or going back to one in the logbook.
import icons { Icon }
import widgets/dialog
import ../address
import ../game
import ../rules/logbook { Record }
import ../rules/ticket { Grade, TicketSize, sizes }
import ../words
import ./stage { UnsavedNotice }

pub view Chooser(on.close) {
  var size: TicketSize = game.ticket.size
  var grade = game.ticket.grade

  <dialog.Dialog class="chooser" aria-label="New range" on.close={on.close()}>
    <form
      on.submit={
        address.set_out(@size, @grade, game.ticket)
        on.close()
      }
    >
      <h2>"New range"</h2>
      <div class="segmented" role="group" aria-label="Size">
        for choice in sizes {
          <button type="button" aria-pressed={choice == @size} on.click={@size = choice}>
            {words.dimensions(choice)}
          </button>
        }
      </div>
      <fieldset aria-label="Grade">
        for choice in Grade.all {
          <label class="grade">
            <input
              type="radio"
              name="grade"
              aria-label={choice.label}
              checked={choice == @grade}
              on.change={@grade = choice}
            />
            <span><b>{choice.label}</b> <small>{words.grade_summary(@size, choice)}</small></span>
          </label>
        }
      </fieldset>
      <footer>
        <button type="button" on.click={on.close()}>"Cancel"</button>
        <button class="primary">"Set out"</button>
      </footer>
    </form>
    if not game.saves.logbook.records.is_empty() {
      <h3>"Your logbook"</h3>
      <UnsavedNotice/>
      <ul class="logbook">
        for record in game.saves.logbook.records key record.ticket {
          <Entry record={record} on.open={on.close()}/>
        }
      </ul>
    }
  </dialog.Dialog>
}

view Entry(record: Record, on.open) {
  <li>
    <button
      class="plain"
      type="button"
      on.click={
        address.go_to(record.ticket, game.ticket)
        on.open()
      }
    >
      <span>
        <b>{words.range_name(record.ticket)}</b> <small>
          {words.ticket_summary(record.ticket)}
        </small>
      </span>
      <span class="progress" class.done={record.is_climbed()}>
        if record.is_climbed() { <Icon name={icons.flag}/> }
        {words.progress(record)}
      </span>
    </button>
  </li>
}
