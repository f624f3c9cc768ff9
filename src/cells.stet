// Vector code that reads one column of a batch of rows, with a row in each lane.
//
// Each row has a cursor at the start of its next cell. A cell is loaded as one or more words, and
// is cut at its terminator. Only the most ordinary cells are read here. For any other the loop
// stops, so that the scanner can read that one with plain code.
part proofs/cells

import masks
import cpu/simd
import cpu/simd512
import ./keys { Known, cell_at, has_key_bytes, is_known, key_byte, spans_cell }
import ./planes { Batch, batch_size }

const group_size = 8  // The rows in one vector.
const group_count = batch_size / group_size

// A cell that doesn't end within this many words is never ordinary. So many bytes can be loaded
// past the last row.
const max_words = 4
pub const max_cell_bytes = 8 * max_words

const each_byte: u64 = 0x0101_0101_0101_0101
const top_bits = 0x80 * each_byte

type Lanes = [u64; group_size]

// Where a loop stopped. `unread` has a bit for each row from `row` to `next` that wasn't read, and
// whose cursor hasn't moved.
pub data Stop { row: Size, unread: u32, next: Size }

// Whether a loop that began at `first` read this row.
pub spec fn Stop.has_read(self, first: Int, row: Int) -> Bool {
  first <= row < @next and not has_bit32(@unread, row - @row)
}

// Whether a loop that began at `first` stopped after a whole group, moved only the cursors of the
// rows that it read, and kept the codes of the rows before it.
pub spec fn Stop.is_tidy(
  self,
  first: Int,
  rows_per_group: Int,
  cursors: (Batch, Batch),
  codes: (Batch, Batch),
) -> Bool {
  first <= @row <= @next <= batch_size
    and @next % rows_per_group == 0
    and (every k in 0..32 { @row + k < @next or not has_bit32(@unread, k) })
    and every row in 0..batch_size {
      (@has_read(first, row) or cursors.0[row] == cursors.1[row])
        and (row >= first or codes.0[row] == codes.1[row])
    }
}

pub const finished = Stop { row: batch_size, unread: 0, next: batch_size }

// Where a column's cells end, and how many words the longest so far has taken, with its terminator.
pub type Cutter { pub readonly terminator: u8, words: Size = 1 }
  claim @words == 1 or @words == 2 or @words == max_words

pub fn Cutter.new(terminator: u8) -> Cutter { Cutter { terminator } }

// Returns whether it had to widen for a cell of this size.
pub fn Cutter.widen_for(edit self, size: Size) -> Bool {
  if size < 8 * @words or size >= max_cell_bytes { return false }
  @words = if size < 16 { 2 } else { max_words }
  true
}

// Sets all the bits up to the end of the first zero byte, or all 64 if there's none.
inline fn through_zero_byte(word: u64) -> u64 {
  zeros = (word -% each_byte) & ~word & top_bits
  zeros ^ (zeros -% 1)
}

// `words` has each cell's bytes, exclusive-ored with the terminator so that none is 0, and then
// zeros. So the last byte of all is 0 only if the cell has ended. `sizes` include the terminator.
type Cut<n> { words: [Lanes; n], sizes: Lanes }

inline fn cut<n>(text: [u8], starts: Lanes, terminator: u8) -> Cut<n> {
  proved require 1 <= n <= max_words
  claim every k in 0..group_size {
    starts[k] + 8 * n <= text.size
      and is_cut(result.words, result.sizes, k, n, cell_at(text, starts[k], terminator), terminator)
  }

  var words = [[u64(0); group_size]; n]
  var sizes = [u64(0); group_size]
  var open = [u64.max_value(); group_size]
  for w in 0..n {
    invariant every j in 0..group_size {
      cell = cell_at(text, starts[j], terminator)
      (w == 0 or starts[j] + 8 * w <= text.size)
        and is_cut(words, sizes, j, w, cell, terminator)
        and open[j] == open_after(cell, w)
    }

    var loaded = [u64(0); group_size]
    for k in 0..group_size { loaded[k] = text.load_le64(Int(starts[k]) + 8 * w) }
    for k in 0..group_size {
      invariant every j in 0..group_size {
        (cell, done) = (cell_at(text, starts[j], terminator), if j < k { w + 1 } else { w })
        is_cut(words, sizes, j, done, cell, terminator) and open[j] == open_after(cell, done)
      }

      proof cuts_word(text, starts[k], terminator, w)
      word = loaded[k] ^ (u64(terminator) * each_byte)
      mask = through_zero_byte(word) & open[k]
      words[w][k] = word & mask
      sizes[k] += u64(mask.count_ones()) >> 3
      open[k] = if words[w][k] >> 56 != 0 { u64.max_value() } else { 0 }
    }
  }

  Cut { words, sizes }
}

inline fn load_group(cursors: Batch, group: Size) -> Lanes {
  claim every k in 0..group_size { result[k] == cursors[group * group_size + k] }

  var starts = [u64(0); group_size]
  for k in 0..group_size { starts[k] = cursors[group * group_size + k] }
  starts
}

// Moves a group's cursors past their cells, unless they're in doubt. Returns a bit for each that
// is.
inline fn advance(
  edit cursors: Batch,
  group: Size,
  starts: Lanes,
  sizes: Lanes,
  doubts: Lanes,
) -> u32 {
  proved require group < group_count
  claim every k in 0..32 { has_bit32(result, k) == (k < group_size and doubts[k] != 0) }
  claim every row in 0..batch_size {
    k = row - group * group_size
    cursors[row]
      == if 0 <= k < group_size {
        starts[k] + if doubts[k] != 0 { 0 } else { sizes[k] }
      } else {
        (old cursors)[row]
      }
  }

  var unread: u32 = 0
  for k in 0..group_size {
    unread |= if doubts[k] != 0 { u32(1) << k } else { 0 }
  }

  for k in 0..group_size {
    cursors[group * group_size + k] = u32(starts[k] + if doubts[k] != 0 { 0 } else { sizes[k] })
  }

  unread
}

const slot_bits = 11
const slot_count = 1 << slot_bits
const code_shift = 56
const key_bits = u64.max_value() >> 8

// No cell's words have a zero byte before another.
const vacant: u64 = 0xff00

// Remembers the code of each cell as it's written, with any quotes and spaces. A slot has the
// cell's words as they're cut, with the code in the last byte. A cell whose slot is taken replaces
// the one that's there, and if that keeps happening, another multiplier spreads them out afresh.
pub type Cache {
  pub readonly cutter: Cutter,
  slots: List<[u64; slot_count]> = [[vacant; slot_count]],
  multiplier: u64 = 0x9e37_79b9_7f4a_7c15,
  filled: Size = 0,
  replaced: Size = 0,
  pub readonly known: ProofOnly<List<Known>> = proof_only([]),  // all that it has been told
}
  claim @slots.size == @cutter.words
  claim every slot in 0..slot_count { is_accounted_for(@slots, slot, @known, @cutter.terminator) }

pub fn Cache.new(terminator: u8) -> Cache { Cache { cutter: Cutter(terminator) } }

inline fn mix(hash: u64, word: u64, multiplier: u64) -> u64 {
  (hash.rotate_left(32) ^ word) *% multiplier
}

inline fn slot_of(hash: u64) -> Int { Int(hash >> (64 - slot_bits)) }

pub fn Cache.remember(edit self, written: [u8], code: u32) {
  claim @cutter.terminator == old @cutter.terminator
  claim @known == old @known + [Known { written, code }]

  @known = proof_only(@known + [Known { written, code }])
  if code > u8.max_value() or written.size >= max_cell_bytes { return }
  if written.has(@cutter.terminator) { return }

  has_widened = @cutter.widen_for(written.size)
  if has_widened or @replaced > 4 + @filled / 4 {
    if not has_widened {
      @multiplier = (@multiplier *% 0xd134_2543_de82_ef95 +% 0x1405_7b7e_f767_814e) | 1
    }

    @slots.grow_to(@cutter.words, [0; slot_count])
    @slots[0].fill(vacant)
    (@filled, @replaced) = (0, 0)
  }

  var words = key_of(written, @cutter.terminator), hash: u64 = 0
  for word in words[..@cutter.words] { hash = mix(hash, word, @multiplier) }
  proof adds_code(words[@cutter.words - 1], code)
  words[@cutter.words - 1] |= u64(code) << code_shift

  slot = slot_of(hash)
  if @slots[0][slot] == vacant {
    @filled += 1
  } else if @slots[0][slot] != words[0]
      or @slots[@cutter.words - 1][slot] != words[@cutter.words - 1] {
    @replaced += 1
  }

  spec before = @slots
  for w, edit table in @slots { table[slot] = words[w] }
  prove holds(@slots, slot, Known { written, code }, @cutter.terminator)
  prove every other in 0..slot_count {
    is_accounted_for(@slots, other, @known, @cutter.terminator)
  } by {
    if other != slot {
      stays_accounted_for(before, @slots, other, @known, @cutter.terminator)
    }
  }
}

inline fn key_of(written: [u8], terminator: u8) -> [u64; max_words] {
  proved require written.size < max_cell_bytes
  claim every w in 0..max_words { has_key_bytes(result[w], 8, written, terminator, 8 * w) }

  var words = [u64(0); max_words]
  for i, byte in written {
    invariant every w in 0..max_words {
      has_key_bytes(words[w], 8, written[..i], terminator, 8 * w)
    }

    proof keys.adds_byte(words[i / 8], i % 8, byte ^ terminator)
    words[i / 8] |= u64(byte ^ terminator) << (8 * (i % 8))
  }

  words
}

// Reads the cells that it remembers, from a row on, and writes their codes.
pub simd fn Cache.read(
  self,
  text: [u8],
  edit cursors: Batch,
  edit codes: Batch,
  first: Size,
) -> Stop {
  proved require first % group_size == 0 and first < batch_size
  claim result.is_tidy(first, group_size, (old cursors, cursors), (old codes, codes))
  claim every row in 0..batch_size {
    if result.has_read(first, row) {
      is_known(@known, @cutter.terminator, text, (old cursors)[row], cursors[row], codes[row])
    }
  }

  simd512.enable()
  simd.enable_gathers()
  match @cutter.words {
    1 => @read_words<1>(text, edit cursors, edit codes, first)
    2 => @read_words<2>(text, edit cursors, edit codes, first)
    else => @read_words<max_words>(text, edit cursors, edit codes, first)
  }
}

inline fn Cache.read_words<n>(
  self,
  text: [u8],
  edit cursors: Batch,
  edit codes: Batch,
  first: Size,
) -> Stop {
  proved require first % group_size == 0 and first < batch_size and n == @cutter.words
  claim result.is_tidy(first, group_size, (old cursors, cursors), (old codes, codes))
  claim every row in 0..batch_size {
    if result.has_read(first, row) {
      is_known(@known, @cutter.terminator, text, (old cursors)[row], cursors[row], codes[row])
    }
  }

  (slots, multiplier, terminator) = (@slots[..n], @multiplier, @cutter.terminator)
  for group in first / group_size..group_count {
    invariant every row in 0..batch_size {
      if first <= row < group * group_size {
        is_known(@known, terminator, text, (old cursors)[row], cursors[row], codes[row])
      } else {
        cursors[row] == (old cursors)[row] and codes[row] == (old codes)[row]
      }
    }

    starts = load_group(cursors, group)
    cells = cut<n>(text, starts, terminator)
    var hashes = [u64(0); group_size], doubts = [u64(0); group_size], found = [u64(0); group_size]
    for w in 0..n {
      for k in 0..group_size { hashes[k] = mix(hashes[k], cells.words[w][k], multiplier) }
    }

    for w in 0..n {
      invariant every j in 0..group_size {
        (w == 0 or found[j] == slots[w - 1][slot_of(hashes[j])])
          and (doubts[j] != 0 or is_in_slot(cells.words, j, w, slots, slot_of(hashes[j])))
      }

      for k in 0..group_size { found[k] = slots[w][slot_of(hashes[k])] }
      for k in 0..group_size {
        invariant every j in 0..group_size {
          doubts[j] != 0
            or is_in_slot(cells.words, j, if j < k { w + 1 } else { w }, slots, slot_of(hashes[j]))
        }

        key = if w == n - 1 { found[k] & key_bits } else { found[k] }
        doubts[k] |= cells.words[w][k] ^ key
        prove doubts[k] != 0 or cells.words[w][k] == key
      }
    }

    prove every k in 0..group_size {
      doubts[k] != 0
        or is_known(
          @known,
          terminator,
          text,
          starts[k],
          starts[k] + cells.sizes[k],
          u32(found[k] >> code_shift),
        )
    } by {
      is_recalled(self, cells, k, slot_of(hashes[k]), cell_at(text, starts[k], terminator))
    }

    for k in 0..group_size { codes[group * group_size + k] = u32(found[k] >> code_shift) }
    row = group * group_size
    unread = advance(edit cursors, group, starts, cells.sizes, doubts)
    if unread != 0 { return Stop { row, unread, next: row + group_size } }
  }

  finished
}

// What a cell that's skipped mustn't be. `missing` has a bit for each word for missing information,
// which is chosen by the word's size and its first letter in any case. A whole column of serial
// numbers can have the same bit, so those cells are then compared with the words' `beginnings`.
pub type Suspects { pub readonly separator: u8, missing: u64, beginnings: List<u64> }

const without_case = 0xdf * each_byte

pub fn Suspects.new(separator: u8, missing_words: [Text]) -> Suspects {
  claim result.separator == separator and result.include(missing_words)

  var missing: u64 = 0
  for word in missing_words {
    if not word.is_empty() {
      missing |= u64(1) << signature(word.bytes[0], u64(word.size + 1))
    }
  }

  beginnings = missing_words.map(word => load_beginning(word))
  Suspects { separator, missing, beginnings }
}

fn load_beginning(word: Str) -> u64 {
  claim is_beginning_of(result, word.bytes)

  word.bytes.load_le64_padded() & without_case
}

pub spec fn Suspects.include(self, missing_words: [Text]) -> Bool {
  every word in missing_words { word.is_empty() or @could_be_missing(word.bytes) }
}

spec fn Suspects.could_be_missing(self, cell: [u8]) -> Bool {
  cell.size > 0
    and has_bit(@missing, (Int(cell[0] & 31) + 9 * (cell.size + 1)) % 64)
    and any beginning in @beginnings { is_beginning_of(beginning, cell) }
}

// Whether a word has a cell's first eight bytes, or zeros after its end, without their case.
spec fn is_beginning_of(word: u64, cell: [u8]) -> Bool {
  opaque
  every b in 0..8 { byte_of(word, b) == (cell.get(b) else 0) & 0xdf }
}

// Whether a cell may be skipped.
pub spec fn Suspects.rule_out(self, cell: [u8]) -> Bool {
  cell.size > 0
    and not @could_be_missing(cell)
    and every byte in cell { '"' < byte < 128 and byte != @separator }
}

// No cell that may be skipped is a word for missing information, in any case.
pub proof fn is_no_missing_word(suspects: Suspects, missing_words: [Text], cell: [u8]) {
  require suspects.include(missing_words), suspects.rule_out(cell)
  claim every word in missing_words { not cell.equals_no_case_ascii(word.bytes) } by {
    // Without this, the proof needs a long search.
    is_suspect_in_any_case(suspects, word.bytes, cell)
  }
}

inline fn signature(first_byte: u64, size: u64) -> Int {
  claim result == (Int(first_byte & 31) + 9 * size) % 64

  Int(((first_byte & 31) + 9 * (size & 63)) & 63)
}

pub spec fn Cutter.may_skip(self, text: [u8], start: Int, next: Int, suspects: Suspects) -> Bool {
  spans_cell(text, start, next, @terminator)
    and suspects.rule_out(cell_at(text, start, @terminator))
}

// Passes over the cells that surely have a value, from a row on, and writes code 1 for them. They
// have only ASCII after the quote, which leaves out spaces and line endings too, and they can't be
// a word for missing information.
pub simd fn Cutter.skip(
  self,
  text: [u8],
  edit cursors: Batch,
  edit codes: Batch,
  first: Size,
  suspects: Suspects,
) -> Stop {
  proved require first % group_size == 0 and first < batch_size
  claim result.is_tidy(first, group_size, (old cursors, cursors), (old codes, codes))
  claim every row in 0..batch_size {
    if result.has_read(first, row) {
      @may_skip(text, (old cursors)[row], cursors[row], suspects) and codes[row] == 1
    }
  }

  simd512.enable()
  simd.enable_gathers()
  match @words {
    1 => @skip_words<1>(text, edit cursors, edit codes, first, suspects)
    2 => @skip_words<2>(text, edit cursors, edit codes, first, suspects)
    else => @skip_words<max_words>(text, edit cursors, edit codes, first, suspects)
  }
}

inline fn Cutter.skip_words<n>(
  self,
  text: [u8],
  edit cursors: Batch,
  edit codes: Batch,
  first: Size,
  suspects: Suspects,
) -> Stop {
  proved require first % group_size == 0 and first < batch_size and 1 <= n <= max_words
  claim result.is_tidy(first, group_size, (old cursors, cursors), (old codes, codes))
  claim every row in 0..batch_size {
    if result.has_read(first, row) {
      @may_skip(text, (old cursors)[row], cursors[row], suspects) and codes[row] == 1
    }
  }

  terminator = @terminator
  for group in first / group_size..group_count {
    invariant every row in 0..batch_size {
      if first <= row < group * group_size {
        @may_skip(text, (old cursors)[row], cursors[row], suspects) and codes[row] == 1
      } else {
        cursors[row] == (old cursors)[row] and codes[row] == (old codes)[row]
      }
    }

    starts = load_group(cursors, group)
    cells = cut<n>(text, starts, terminator)
    doubts = suspects.doubts_about(cells, terminator)
    prove every k in 0..group_size {
      doubts[k] != 0 or @may_skip(text, starts[k], starts[k] + cells.sizes[k], suspects)
    } by {
      is_ruled_out(cells, k, cell_at(text, starts[k], terminator), terminator, suspects)
    }

    for k in 0..group_size { codes[group * group_size + k] = 1 }
    row = group * group_size
    unread = advance(edit cursors, group, starts, cells.sizes, doubts)
    if unread != 0 { return Stop { row, unread, next: row + group_size } }
  }

  finished
}

// A lane is 0 only if its cell may be skipped.
inline fn Suspects.doubts_about<n>(self, cells: Cut<n>, terminator: u8) -> Lanes {
  proved require 1 <= n
  claim every k in 0..group_size {
    result[k] != 0 or looks_ordinary(cells, k, n, terminator, self)
  }

  (terminators, separators) = (u64(terminator) * each_byte, u64(@separator) * each_byte)
  could_be_missing = @find_missing(cells.words[0], cells.sizes, terminator)
  var doubts = [u64(0); group_size]
  for k in 0..group_size {
    is_empty: u64 = if cells.sizes[k] == 1 { 1 } else { 0 }
    doubts[k] = could_be_missing[k] | (cells.words[n - 1][k] >> 56) | is_empty
  }

  for w in 0..n {
    invariant every j in 0..group_size {
      doubts[j] != 0 or looks_ordinary(cells, j, w, terminator, self)
    }

    for k in 0..group_size {
      doubts[k] |= unusual_bytes(cells.words[w][k], terminators, separators)
    }
  }

  doubts
}

// A lane is 0 only if its cell, which begins with this cut word, isn't a word for missing
// information.
inline fn Suspects.find_missing(self, words: Lanes, sizes: Lanes, terminator: u8) -> Lanes {
  claim every k in 0..group_size {
    result[k] != 0 or not looks_missing(words[k], sizes[k], terminator, self)
  }

  terminators = u64(terminator) * each_byte
  var found = [u64(0); group_size], signed: u64 = 0
  for k in 0..group_size {
    signed |= (@missing >> signature(words[k] ^ terminators, sizes[k])) & 1
  }

  if signed == 0 { return found }

  var own = [u64(0); group_size]
  for k in 0..group_size { own[k] = beginning_of(words[k], terminators) }
  for beginning in @beginnings {
    for k in 0..group_size {
      found[k] = if own[k] == beginning { 1 } else { found[k] }
    }
  }

  found
}

// Turns a cut word back into its cell's bytes, without their case.
inline fn beginning_of(word: u64, terminators: u64) -> u64 {
  marks = nonzero_bytes(word)
  (word ^ (terminators & (marks | (marks -% (marks >> 7))))) & without_case
}

// It isn't 0 if a cut word has a byte that's a separator, is beyond ASCII, or is a quote or less.
inline fn unusual_bytes(word: u64, terminators: u64, separators: u64) -> u64 {
  written = word ^ terminators
  is_low = written -% (u64('"') + 1) * each_byte
  is_separator = (written ^ separators) -% each_byte
  (written | is_low | is_separator) & nonzero_bytes(word)
}

// Sets the top bit of each byte that isn't 0.
inline fn nonzero_bytes(word: u64) -> u64 { (((word & ~top_bits) +% ~top_bits) | word) & top_bits }

// Finding rows may write this many starts more than a batch needs.
pub const spare_starts = 66

pub type RowStarts = [u32; batch_size + spare_starts]

// Finds up to a batch of whole lines in `text[start..end]`, and returns how many. Line i is
// `starts[i]..starts[i + 1]`. The 64 bytes after `end` can't have a line ending.
pub simd fn find_lines(text: [u8], start: Size, end: Size, edit starts: RowStarts) -> Size {
  require end + 64 <= text.size <= 1 << 31

  simd512.enable()
  starts[0] = u32(start)
  var count: Size = 0, at = start
  while count < batch_size and at < end {
    var endings = masks.bitmask_x64(k => text[at + k] == '\n')
    found = endings.count_ones()

    // The first is written even if it isn't there, which saves a mispredicted branch.
    starts[count + 1] = u32(at + masks.first_set_bit(endings) + 1)
    for i in 2..=found {
      endings = masks.clear_first_set_bit(endings)
      starts[count + i] = u32(at + masks.first_set_bit(endings) + 1)
    }

    count += found
    at += 64
  }

  min(count, batch_size)
}
