// Keeps track of the rows that quotes make out of several lines. Such a row is valid CSV, but it's
// also what two stray quotes make of all the rows between them.

// `first_line` is where the first such row starts, counting from 1.
pub data Joined { first_line: Size, line_count: Size, row_count: Size }

// The lines of a file's header or of one of its chunks, which is numbered as if it stood alone.
pub data Lines { endings: Size = 0, joined: Joined? = none }

// Rows have to be added in order. `breaks` is how many line endings are inside the row's cells.
pub fn Lines.add_row(edit self, line: Size, breaks: Size) {
  if breaks > 0 {
    @add(Joined { first_line: line, line_count: breaks + 1, row_count: 1 })
  }
}

// Adds the lines that come next in the file.
pub fn Lines.append(edit self, next: Lines) {
  if next.joined is some(later) {
    @add(Joined { ..later, first_line: @endings + later.first_line })
  }

  @endings += next.endings
}

fn Lines.add(edit self, later: Joined) {
  earlier = @joined else Joined { ..later, line_count: 0, row_count: 0 }
  @joined = Joined {
    first_line: earlier.first_line,
    line_count: earlier.line_count + later.line_count,
    row_count: earlier.row_count + later.row_count,
  }
}
