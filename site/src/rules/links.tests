// A link or a saved game holds only a ticket, so each ticket has to open the same puzzle for good.
// These are the puzzles that people already have. If a test here fails, their entries would land on
// another map, so mend the setter and leave the answers as they are.
import codec
import sha256 { Sha256 }
import ./clues { Heading, Team }
import ./grid { Axis, Line }
import ./puzzle { Puzzle }
import ./ticket { Grade, Ticket, TicketNumber, TicketSize }

// The solution's rows, with each given height in brackets.
fn heights(puzzle: Puzzle) -> Text {
  var text = ""
  for cell in puzzle.solution.cells() {
    if cell.row > 0 and cell.column == 0 { text.add(" ") }
    given = puzzle.givens.at(cell)
    text.add(if given == 0 { "{puzzle.solution.at(cell)}" } else { "[{given}]" })
  }

  text
}

// The clues on the left, the right, the top and the bottom, with a dot for each that was dropped.
fn edges(puzzle: Puzzle) -> Text {
  var sides = List<Text>()
  for axis in [Axis.row, :column] {
    for heading in [Heading.forward, :backward] {
      clues = List.filled_by(puzzle.solution.size, index => {
        puzzle.clues.get(Team { line: Line { axis, index }, heading }).map(it => "{it}") else "."
      })

      sides.push(clues.join(""))
    }
  }

  sides.join(" ")
}

fn opens(code: Str) -> (Text, Text) {
  puzzle = Puzzle.set(Ticket.from_code(code) else panic("{code} names no puzzle"))
  (heights(puzzle), edges(puzzle))
}

test opens {
  "4-stroll-2027"     => ("4132 124[3] 23[1]4 3421", "233. 3.23 342. 212.")
  "4-trek-2027"       => ("2134 134[2] [3]421 4213", ".... .2.3 .3.2 2233")
  "4-expedition-2027" => ("234[1] 4213 3124 1432", "3... .... .... ..22")
  "5-stroll-2027"     => ("13[4][5]2 25143 54[3]21 32514 41235", ".2124 .3532 4232. 24..2")
  "5-trek-2027"       => ("[3]1254 52143 15432 43521 24315", "..2.3 .3.4. .43.2 3..54")
  "5-expedition-2027" => ("23[4]51 31245 42513 541[3]2 15[3]24", ".42.. ...4. ..... ..343")
  "6-stroll-2027"     => ("512364 [1]23645 6[5]421[3] 461[5]32 345126 2[3]6451", "452244 225.2. 24.23. .323.4")
  "6-trek-2027"       => ("312564 643251 [5]2[1]643 2364[1]5 154326 465132", ".224.2 2533.. .5..3. .2..4.")
  "6-expedition-2027" => ("124356 231[5]64 356142 5[4]2631 4[6]3215 61[5][4]23", ".4...3 22.4.4 ..4.22 .322..")
  "7-stroll-2027"     => ("[7][4]62513 56[4]7[3]21 4756132 632[1]7[5]4 2513467 1234675 31752[4]6", "2.32.64 4..4.23 .33.365 5443322")
  "7-trek-2027"       => ("5[7]164[2]3 65[2]4317 1[2]53746 [3]147265 263[1]574 [7]465132 4372651", ".3..4.2 45.3..4 .2523.. 34....6")
  "7-expedition-2027" => ("6453217 4765[3]21 76145[3]2 2541673 5372164 1236[7]45 3[1]274[5]6", "..3.25. 565..2. 2...556 4.4..3.")
}

// Stands for 40 puzzles, whose numbers are spread evenly from the first to the last.
fn fingerprint(size: TicketSize, grade: Grade) -> Text {
  var hash = Sha256()
  for i in 0..40 {
    puzzle = Puzzle.set(Ticket { size, grade, number: TicketNumber(1 + i * 99_998 / 39) })
    hash.add("{heights(puzzle)} {edges(puzzle)}\n")
  }

  codec.hex(hash.digest()[..8])
}

test fingerprint {
  4, :stroll     => "625d2f45e8706ad0"
  4, :trek       => "8d6305c764e71c02"
  4, :expedition => "f883b906ab1801cb"
  5, :stroll     => "b5e5519164547d1b"
  5, :trek       => "4296dfad61425e07"
  5, :expedition => "8338c3f55c8456dd"
  6, :stroll     => "169b1ad742d8c451"
  6, :trek       => "38f5ad8a4c5948b4"
  6, :expedition => "81cbd0442804352c"
  7, :stroll     => "18aa0ed1038a449e"
  7, :trek       => "eb2875404c0dec1c"
  7, :expedition => "86c7e549ef9cc505"
}
