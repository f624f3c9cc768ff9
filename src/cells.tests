import ./vocabulary { Vocabulary }

// Whether vector code passes over a whole batch of this cell.
fn is_skipped(cell: Str, terminator: u8) -> Bool {
  text = concat([cell, [terminator], [u8(0); max_cell_bytes]])
  var cutter = Cutter(terminator), cursors = [u32(0); batch_size], codes = [u32(0); batch_size]
  _ = cutter.widen_for(cell.size)
  cutter.skip(text, edit cursors, edit codes, 0, Suspects(',', Vocabulary {}.missing)) == finished
}

test "no serial number is left to plain code for its size and first letter" {
  (first, terminator) = (each("#", "5", "C", "N", "u"), each(u8(','), u8('\n')))
  for digits in 1..max_cell_bytes - 1 { expect is_skipped(first + "7".repeat(digits), terminator) }
}

test "a word for missing information is never skipped" {
  terminator = each(u8(','), u8('\n'))
  for word in Vocabulary {}.missing {
    expect not is_skipped(word.lower_ascii(), terminator)
    expect not is_skipped(word.upper_ascii(), terminator)
  }
}
