// Says what the vector code's words stand for. Only proofs use this.
//
// A cell's key is its bytes, each exclusive-ored with the terminator, and then zeros. No byte of a
// cell is its terminator, so different cells have different keys.

// The bytes from `start` up to the next terminator, or else to the end of the text.
pub spec fn cell_at(text: [u8], start: Int, terminator: u8) -> [u8] {
  opaque

  claim not result.has(terminator)
  claim if 0 <= start <= text.size {
    start + result.size <= text.size
      and result == text[start..start + result.size]
      and (start + result.size == text.size or text[start + result.size] == terminator)
  }

  if start < 0 or start > text.size { return [] }
  text[start..start + text[start..].find_or_end(terminator)]
}

// Whether a cell begins at `start`, and `next` is just after its terminator.
pub spec fn spans_cell(text: [u8], start: Int, next: Int, terminator: u8) -> Bool {
  0 <= start < next <= text.size and next == start + cell_at(text, start, terminator).size + 1
}

pub spec fn key_byte(cell: [u8], terminator: u8, i: Int) -> u8 {
  if 0 <= i < cell.size { cell[i] ^ terminator } else { 0 }
}

// Whether a word begins with `count` bytes of a cell's key, from byte `first` on.
pub spec fn has_key_bytes(word: u64, count: Int, cell: [u8], terminator: u8, first: Int) -> Bool {
  every b in 0..8 {
    b >= count or byte_of(word, b) == key_byte(cell, terminator, first + b)
  }
}

pub proof fn ends_at_zero(cell: [u8], terminator: u8, i: Int) {
  require not cell.has(terminator), 0 <= i
  claim (key_byte(cell, terminator, i) == 0) == (i >= cell.size)
  claim i >= cell.size or key_byte(cell, terminator, i) ^ terminator == cell[i]
}
