// The map: a grid of cells, with the clues around its edge.
import ../game
import ../rules/chain { blank }
import ../rules/clues { Team }
import ../rules/grid { Cell }
import ../words
import ./contours { Contours }

pub view Board() {
  <div class="board" role="group" aria-label="The map" style.--tracks={game.size + 2}>
    <div class="sheet"></div>
    for cell in game.climb.entries.cells() key cell { <Square cell={cell}/> }
    for team, camps in game.climb.puzzle.clues key team { <Clue team={team} camps={camps}/> }
  </div>
}

// Moves the cursor and the keyboard's focus together.
pub fn step_cursor(down: Int, right: Int) {
  game.move_to(Cell { row: game.cursor.row + down, column: game.cursor.column + right })
  Window.focus("cell-{game.cursor.row}-{game.cursor.column}")
}

view Square(cell: Cell) {
  live height = game.climb.entries.at(cell)
  live is_given = not game.climb.is_free(cell)
  live is_repeated = game.climb.entries.is_repeated(cell)
  live label = words.capitalized(words.cell_name(cell))
    + (if @height == blank { ": blank" } else { ": {@height}" })
    + (if @is_given { ", given" } else { "" })
    + (if @is_repeated { ", repeated" } else { "" })

  <button
    id="cell-{cell.row}-{cell.column}"
    class="plain cell"
    class.given={@is_given}
    class.repeated={@is_repeated}
    class.cursor={cell == game.cursor}
    style.grid-row={cell.row + 2}
    style.grid-column={cell.column + 2}
    tabindex={if cell == game.cursor { 0 } else { -1 }}
    aria-label={@label}
    on.click={game.move_to(cell)}
  >
    if @height != blank {
      <Contours height={@height} size={game.size} seed={cell.row * 10 + cell.column}/>
      <span class="height">{@height}</span>
    }
  </button>
}

view Clue(team: Team, camps: Int) {
  live post = team.cell(-1, game.size)

  <button
    class="plain clue"
    style.grid-row={@post.row + 2}
    style.grid-column={@post.column + 2}
    data-side={words.side(team)}
    aria-label="{words.team_name(team)}: {camps.with_noun("camp", "camps")}"
  >
    <span class="camps">{camps}</span>
  </button>
}
