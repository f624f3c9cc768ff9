// Says what the vector code's words stand for. Only proofs use this.
//
// A cell's key is its bytes, each exclusive-ored with the terminator, and then zeros. No byte of a
// cell is its terminator, so different cells have different keys.

// The bytes from `start` up to the next terminator, or else to the end of the text.
pub spec fn cell_at(text: [u8], start: Int, terminator: u8) -> [u8] {
  opaque

  claim not result.has(terminator)
  claim if 0 <= start <= text.size {
    start + result.size <= text.size
      and result == text[start..start + result.size]
      and (start + result.size == text.size or text[start + result.size] == terminator)
  }

  if start < 0 or start > text.size { return [] }
  text[start..start + text[start..].find_or_end(terminator)]
}

// Whether a cell begins at `start`, and `next` is just after its terminator.
pub spec fn spans_cell(text: [u8], start: Int, next: Int, terminator: u8) -> Bool {
  0 <= start < next <= text.size and next == start + cell_at(text, start, terminator).size + 1
}

// A cell as it's written, and the code that a cache was given for it.
pub spec data Known { written: List<u8>, code: u32 }

// Whether `start..next` is exactly one of the known cells and its terminator, and has this code.
pub spec fn is_known(
  known: [Known],
  terminator: u8,
  text: [u8],
  start: Int,
  next: Int,
  code: u32,
) -> Bool {
  spans_cell(text, start, next, terminator)
    and known.has(Known { written: cell_at(text, start, terminator), code })
}

pub spec fn key_byte(cell: [u8], terminator: u8, i: Int) -> u8 {
  if 0 <= i < cell.size { cell[i] ^ terminator } else { 0 }
}

// Whether a word begins with `count` bytes of a cell's key, from byte `first` on.
pub spec fn has_key_bytes(word: u64, count: Int, cell: [u8], terminator: u8, first: Int) -> Bool {
  every b in 0..8 {
    b >= count or byte_of(word, b) == key_byte(cell, terminator, first + b)
  }
}

pub proof fn ends_at_zero(cell: [u8], terminator: u8, i: Int) {
  require not cell.has(terminator), 0 <= i
  claim (key_byte(cell, terminator, i) == 0) == (i >= cell.size)
  claim i >= cell.size or key_byte(cell, terminator, i) ^ terminator == cell[i]
}

// Two cells are the same if their keys agree up to the end of one's.
pub proof fn key_identifies_cell(a: [u8], b: [u8], terminator: u8, size: Int) {
  require not a.has(terminator), not b.has(terminator), b.size < size
  require every i in 0..size { key_byte(a, terminator, i) == key_byte(b, terminator, i) }
  claim a == b

  ends_at_zero(a, terminator, min(a.size, b.size))
  ends_at_zero(b, terminator, min(a.size, b.size))
  prove every i in 0..a.size { a[i] == b[i] } by { ends_at_zero(a, terminator, i) }
}

pub proof fn adds_byte(word: u64, at: Int, byte: u8) {
  require 0 <= at < 8, byte_of(word, at) == 0
  claim every b in 0..8 {
    byte_of(word | (u64(byte) <<% (8 * at)), b) == if b == at { byte } else { byte_of(word, b) }
  } by bits
}
