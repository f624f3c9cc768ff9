// Vector code that reads one column of a batch of rows, with a row in each lane.
//
// Each row has a cursor at the start of its next cell. A cell is loaded as one or more words, and
// is cut at its terminator. Only the most ordinary cells are read here. For any other the loop
// stops, so that the scanner can read that one with plain code.
import masks
import cpu/simd
import cpu/simd512
import ./planes { Batch, batch_size }

const group_size = 8  // The rows in one vector.
const group_count = batch_size / group_size

// A cell that doesn't end within this many words is never ordinary. So many bytes can be loaded
// past the last row.
const max_words = 4
pub const max_cell_bytes = 8 * max_words

const each_byte: u64 = 0x0101_0101_0101_0101
const top_bits = 0x80 * each_byte

type Lanes = [u64; group_size]

// Where a loop stopped. `unread` has a bit for each row from `row` to `next` that wasn't read, and
// whose cursor hasn't moved.
pub data Stop { row: Size, unread: u32, next: Size }

pub const finished = Stop { row: batch_size, unread: 0, next: batch_size }

// Where a column's cells end, and how many words the longest so far has taken, with its terminator.
pub type Cutter { pub readonly terminator: u8, words: Size = 1 }

pub fn Cutter.new(terminator: u8) -> Cutter { Cutter { terminator } }

// Returns whether it had to widen for a cell of this size.
pub fn Cutter.widen_for(edit self, size: Size) -> Bool {
  if size < 8 * @words or size >= max_cell_bytes { return false }
  @words = if size < 16 { 2 } else { max_words }
  true
}

// Sets all the bits up to the end of the first zero byte, or all 64 if there's none.
inline fn through_zero_byte(word: u64) -> u64 {
  zeros = (word -% each_byte) & ~word & top_bits
  zeros ^ (zeros -% 1)
}

// `words` has each cell's bytes, exclusive-ored with the terminator so that none is 0, and then
// zeros. So the last byte of all is 0 only if the cell has ended. `sizes` include the terminator.
type Cut<n> { words: [Lanes; n], sizes: Lanes }

inline fn cut<n>(text: [u8], starts: Lanes, terminator: u8) -> Cut<n> {
  var words = [[u64(0); group_size]; n]
  var sizes = [u64(0); group_size]
  var open = [u64.max_value(); group_size]
  for w in 0..n {
    var loaded = [u64(0); group_size]
    for k in 0..group_size { loaded[k] = text.load_le64(Int(starts[k]) + 8 * w) }
    for k in 0..group_size {
      word = loaded[k] ^ (u64(terminator) * each_byte)
      mask = through_zero_byte(word) & open[k]
      words[w][k] = word & mask
      sizes[k] += u64(mask.count_ones()) >> 3
      open[k] = if words[w][k] >> 56 != 0 { u64.max_value() } else { 0 }
    }
  }

  Cut { words, sizes }
}

inline fn load_group(cursors: Batch, group: Size) -> Lanes {
  var starts = [u64(0); group_size]
  for k in 0..group_size { starts[k] = cursors[group * group_size + k] }
  starts
}

// Moves a group's cursors past their cells, unless they're in doubt. Returns a bit for each that
// is.
inline fn advance(
  edit cursors: Batch,
  group: Size,
  starts: Lanes,
  sizes: Lanes,
  doubts: Lanes,
) -> u32 {
  var unread: u32 = 0
  for k in 0..group_size {
    unread |= if doubts[k] != 0 { u32(1) << k } else { 0 }
  }

  for k in 0..group_size {
    cursors[group * group_size + k] = u32(starts[k] + if doubts[k] != 0 { 0 } else { sizes[k] })
  }

  unread
}

const slot_bits = 11
const slot_count = 1 << slot_bits
const code_shift = 56
const key_bits = u64.max_value() >> 8

// No cell's words have a zero byte before another.
const vacant: u64 = 0xff00

// Remembers the code of each cell as it's written, with any quotes and spaces. A slot has the
// cell's words as they're cut, with the code in the last byte. A cell whose slot is taken replaces
// the one that's there, and if that keeps happening, another multiplier spreads them out afresh.
pub type Cache {
  pub readonly cutter: Cutter,
  slots: List<[u64; slot_count]> = [[vacant; slot_count]],
  multiplier: u64 = 0x9e37_79b9_7f4a_7c15,
  filled: Size = 0,
  replaced: Size = 0,
}

pub fn Cache.new(terminator: u8) -> Cache { Cache { cutter: Cutter(terminator) } }

inline fn mix(hash: u64, word: u64, multiplier: u64) -> u64 {
  (hash.rotate_left(32) ^ word) *% multiplier
}

pub fn Cache.remember(edit self, written: [u8], code: u32) {
  if code > u8.max_value() or written.size >= max_cell_bytes { return }
  if written.has(@cutter.terminator) { return }
  if @cutter.widen_for(written.size) { @clear() }
  if @replaced > 4 + @filled / 4 {
    @multiplier = (@multiplier *% 0xd134_2543_de82_ef95 +% 0x1405_7b7e_f767_814e) | 1
    @clear()
  }

  var words = [u64(0); max_words], hash: u64 = 0
  for i, byte in written {
    words[i / 8] |= u64(byte ^ @cutter.terminator) << (8 * (i % 8))
  }

  for word in words[..@cutter.words] { hash = mix(hash, word, @multiplier) }
  words[@cutter.words - 1] |= u64(code) << code_shift

  slot = Int(hash >> (64 - slot_bits))
  if @slots[0][slot] == vacant {
    @filled += 1
  } else if @slots[0][slot] != words[0]
      or @slots[@cutter.words - 1][slot] != words[@cutter.words - 1] {
    @replaced += 1
  }

  for w, edit table in @slots { table[slot] = words[w] }
}

fn Cache.clear(edit self) {
  @slots.grow_to(@cutter.words, [0; slot_count])
  @slots[0].fill(vacant)
  (@filled, @replaced) = (0, 0)
}

// Reads the cells that it remembers, from a row on, and writes their codes.
pub simd fn Cache.read(
  self,
  text: [u8],
  edit cursors: Batch,
  edit codes: Batch,
  first: Size,
) -> Stop {
  simd512.enable()
  simd.enable_gathers()
  match @cutter.words {
    1 => @read_words<1>(text, edit cursors, edit codes, first)
    2 => @read_words<2>(text, edit cursors, edit codes, first)
    else => @read_words<max_words>(text, edit cursors, edit codes, first)
  }
}

inline fn Cache.read_words<n>(
  self,
  text: [u8],
  edit cursors: Batch,
  edit codes: Batch,
  first: Size,
) -> Stop {
  (slots, multiplier, terminator) = (@slots[..n], @multiplier, @cutter.terminator)
  for group in first / group_size..group_count {
    starts = load_group(cursors, group)
    cells = cut<n>(text, starts, terminator)
    var hashes = [u64(0); group_size], doubts = [u64(0); group_size], found = [u64(0); group_size]
    for w in 0..n {
      for k in 0..group_size { hashes[k] = mix(hashes[k], cells.words[w][k], multiplier) }
    }

    for w in 0..n {
      for k in 0..group_size { found[k] = slots[w][Int(hashes[k] >> (64 - slot_bits))] }
      for k in 0..group_size {
        doubts[k] |= cells.words[w][k] ^ (if w == n - 1 { found[k] & key_bits } else { found[k] })
      }
    }

    for k in 0..group_size { codes[group * group_size + k] = u32(found[k] >> code_shift) }
    row = group * group_size
    unread = advance(edit cursors, group, starts, cells.sizes, doubts)
    if unread != 0 { return Stop { row, unread, next: row + group_size } }
  }

  finished
}

// What a cell that's skipped mustn't be. `missing` has a bit for each word for missing information,
// which is chosen by the word's size and its first letter in any case.
pub type Suspects { separator: u8, missing: u64 }

pub fn Suspects.new(separator: u8, missing_words: [Text]) -> Suspects {
  var missing: u64 = 0
  for word in missing_words {
    if not word.is_empty() {
      missing |= u64(1) << signature(word.bytes[0], u64(word.size + 1))
    }
  }

  Suspects { separator, missing }
}

inline fn signature(first_byte: u64, size: u64) -> Int {
  Int(((first_byte & 31) + 9 * (size & 63)) & 63)
}

// Passes over the cells that surely have a value, from a row on, and writes code 1 for them. They
// have only ASCII after the quote, which leaves out spaces and line endings too, and they can't be
// a word for missing information.
pub simd fn Cutter.skip(
  self,
  text: [u8],
  edit cursors: Batch,
  edit codes: Batch,
  first: Size,
  suspects: Suspects,
) -> Stop {
  simd512.enable()
  simd.enable_gathers()
  match @words {
    1 => @skip_words<1>(text, edit cursors, edit codes, first, suspects)
    2 => @skip_words<2>(text, edit cursors, edit codes, first, suspects)
    else => @skip_words<max_words>(text, edit cursors, edit codes, first, suspects)
  }
}

inline fn Cutter.skip_words<n>(
  self,
  text: [u8],
  edit cursors: Batch,
  edit codes: Batch,
  first: Size,
  suspects: Suspects,
) -> Stop {
  terminator = @terminator
  (terminators, separators) = (u64(terminator) * each_byte, u64(suspects.separator) * each_byte)
  for group in first / group_size..group_count {
    starts = load_group(cursors, group)
    cells = cut<n>(text, starts, terminator)
    var doubts = [u64(0); group_size]
    for k in 0..group_size {
      size = cells.sizes[k]
      could_be_missing = (suspects.missing >> signature(cells.words[0][k] ^ terminators, size)) & 1
      doubts[k] = could_be_missing | (cells.words[n - 1][k] >> 56) | (if size == 1 { 1 } else { 0 })
    }

    for w in 0..n {
      for k in 0..group_size {
        doubts[k] |= unusual_bytes(cells.words[w][k], terminators, separators)
      }
    }

    for k in 0..group_size { codes[group * group_size + k] = 1 }
    row = group * group_size
    unread = advance(edit cursors, group, starts, cells.sizes, doubts)
    if unread != 0 { return Stop { row, unread, next: row + group_size } }
  }

  finished
}

// It isn't 0 if a cut word has a byte that's a separator, is beyond ASCII, or is a quote or less.
inline fn unusual_bytes(word: u64, terminators: u64, separators: u64) -> u64 {
  in_cell = (((word & ~top_bits) +% ~top_bits) | word) & top_bits
  written = word ^ terminators
  is_low = written -% (u64('"') + 1) * each_byte
  is_separator = (written ^ separators) -% each_byte
  (written | is_low | is_separator) & in_cell
}

// Finding rows may write this many starts more than a batch needs.
pub const spare_starts = 66

pub type RowStarts = [u32; batch_size + spare_starts]

// Finds up to a batch of whole lines in `text[start..end]`, and returns how many. Line i is
// `starts[i]..starts[i + 1]`. The 64 bytes after `end` can't have a line ending.
pub simd fn find_lines(text: [u8], start: Size, end: Size, edit starts: RowStarts) -> Size {
  require end + 64 <= text.size <= 1 << 31

  simd512.enable()
  starts[0] = u32(start)
  var count: Size = 0, at = start
  while count < batch_size and at < end {
    var endings = masks.bitmask_x64(k => text[at + k] == '\n')
    found = endings.count_ones()

    // The first is written even if it isn't there, which saves a mispredicted branch.
    starts[count + 1] = u32(at + masks.first_set_bit(endings) + 1)
    for i in 2..=found {
      endings = masks.clear_first_set_bit(endings)
      starts[count + i] = u32(at + masks.first_set_bit(endings) + 1)
    }

    count += found
    at += 64
  }

  min(count, batch_size)
}
