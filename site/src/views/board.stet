// The map: a grid of cells, with the clues around its edge.
import icons { Icon }
import ../game
import ../rules/chain { blank }
import ../rules/climb { Mark }
import ../rules/grid { Cell }
import ../rules/route { Route }
import ../words
import ./contours { Contours }
import ./rope { Rope }

pub view Board() {
  <div class="board" role="group" aria-label="The map" style.--tracks={game.size + 2}>
    <div class="sheet"></div>
    for cell in game.climb.entries.cells() key cell { <Square cell={cell}/> }
    for route in game.routes key route.team { <Clue route={route}/> }
    if game.selected_route is some(route) { <Rope key={route.team} route={route}/> }
  </div>
}

// Moves the cursor and the keyboard's focus together.
pub fn step_cursor(down: Int, right: Int) {
  game.move_to(Cell { row: game.cursor.row + down, column: game.cursor.column + right })
  Window.focus("cell-{game.cursor.row}-{game.cursor.column}")
}

view Square(cell: Cell) {
  live height = game.climb.entries.at(cell)
  live is_given = not game.climb.is_free(cell)
  live is_repeated = game.climb.entries.is_repeated(cell)
  live notes = game.climb.notes.filter(note => note.cell == cell).map(note => note.height).sorted()
  live marked = game.hint_marks.filter(mark => mark.cell == cell).map(mark => mark.height)
  live label = words.cell_label(cell, @height, @is_given, @is_repeated, @notes, @marked)

  <button
    id="cell-{cell.row}-{cell.column}"
    class="plain cell"
    class.given={@is_given}
    class.repeated={@is_repeated}
    class.on-route={game.selected_team is some(team) and team.line.has(cell)}
    class.hinted={game.hint is some(hint) and hint.is_about(cell)}
    class.cursor={cell == game.cursor}
    style.grid-row={cell.row + 2}
    style.grid-column={cell.column + 2}
    tabindex={if cell == game.cursor { 0 } else { -1 }}
    aria-label={@label}
    on.click={game.move_to(cell)}
    on.focus={game.move_to(cell)}
  >
    if @height != blank {
      <Contours height={@height} size={game.size} seed={cell.row * 10 + cell.column}/>
      <span class="height">{@height}</span>
    } else if not @notes.is_empty() or not @marked.is_empty() {
      <Notes cell={cell} noted={@notes} marked={@marked}/>
    }
  </button>
}

// Each height has its own place, whichever others are noted. A hint may mark one that isn't.
view Notes(cell: Cell, noted: [Int], marked: [Int]) {
  live columns = if game.size == 4 { 2 } else { 3 }

  <span class="notes" style.--columns={@columns} style.--rows={game.size.ceil_div(@columns)}>
    for height in 1..=game.size {
      if not noted.has(height) and not marked.has(height) { continue }
      <span
        class.noted={noted.has(height)}
        class.marked={marked.has(height)}
        class.ruled-out={marked.has(height) and game.hint is some(:ruling(_))}
        class.current={game.current_mark == Mark { cell, height }}
        style.grid-row={(height - 1) / @columns + 1}
        style.grid-column={(height - 1) % @columns + 1}
      >
        {height}
      </span>
    }
  </span>
}

view Clue(route: Route) {
  live post = route.team.cell(-1, game.size)

  <button
    class="plain clue"
    class.asked={game.hint is some(:ruling(ruling)) and ruling.team == route.team}
    class.met={route.verdict == :met}
    class.broken={route.verdict.is_broken()}
    style.grid-row={@post.row + 2}
    style.grid-column={@post.column + 2}
    data-side={words.side(route.team)}
    data-line={route.team.line.index + 1}
    aria-label={words.clue_label(route)}
    aria-pressed={route.team == game.selected_team}
    on.click={game.toggle_clue(route.team)}
  >
    <span class="camps">{route.clue}</span>
    if route.verdict == :met { <span class="flag"><Icon name={icons.check}/></span> }
    if route.verdict.is_broken() { <span class="flag">{words.signed(route.error())}</span> }
  </button>
}
