// The game in progress. The views read it, and change it only through the functions here.
import ./rules/climb { Climb, Mark }
import ./rules/grid { Cell }
import ./rules/puzzle { Puzzle }
import ./rules/ticket { Ticket }

const first_ticket = Ticket { size: 5, grade: :stroll, number: 4 }

pub var climb = Climb(Puzzle.set(first_ticket))
pub var cursor = Cell { row: 0, column: 0 }

pub live size = @climb.entries.size
pub live is_finished = @climb.is_finished()

pub fn move_to(cell: Cell) {
  if @climb.entries.has(cell) { @cursor = cell }
}

pub fn enter(height: Int) { @climb.place(Mark { cell: @cursor, height }) }

pub fn erase() { @climb.erase(@cursor) }
