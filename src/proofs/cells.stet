part of cells

// Whether lane k has the first `count` words of a cell's key, and its size as far as those go.
spec fn is_cut(
  words: [Lanes],
  sizes: Lanes,
  k: Int,
  count: Int,
  cell: [u8],
  terminator: u8,
) -> Bool {
  0 <= k < group_size
    and count <= words.size
    and sizes[k] == min(cell.size + 1, 8 * count)
    and every w in 0..count { has_key_bytes(words[w][k], 8, cell, terminator, 8 * w) }
}

spec fn open_after(cell: [u8], word_count: Int) -> u64 {
  if cell.size >= 8 * word_count { u64.max_value() } else { 0 }
}

proof fn finds_zero_byte(word: u64, zero: Int) {
  require 0 <= zero <= 8
  require every b in 0..8 { b > zero or (byte_of(word, b) == 0) == (b == zero) }

  spec mask = through_zero_byte(word)
  claim every b in 0..8 {
    byte_of(word & mask, b) == if b < zero { byte_of(word, b) } else { 0 }
  } by bits

  claim u64(mask.count_ones()) >> 3 == min(zero + 1, 8) by bits
  claim ((word & mask) >> 56 != 0) == (zero == 8) by bits
}

proof fn flips_each_byte(word: u64, byte: u8) {
  claim every b in 0..8 {
    byte_of(word ^ (u64(byte) * each_byte), b) == byte_of(word, b) ^ byte
  } by bits
}

proof fn cuts_word(text: [u8], start: Int, terminator: u8, w: Int) {
  require 0 <= start, 0 <= w < max_words, start + 8 * w + 8 <= text.size

  spec cell = cell_at(text, start, terminator)
  spec word = text.load_le64(start + 8 * w) ^ (u64(terminator) * each_byte)
  spec mask = through_zero_byte(word) & open_after(cell, w)
  claim has_key_bytes(word & mask, 8, cell, terminator, 8 * w)
  claim min(cell.size + 1, 8 * w) + (u64(mask.count_ones()) >> 3) == min(cell.size + 1, 8 * w + 8)
  claim ((word & mask) >> 56 != 0) == (cell.size >= 8 * w + 8)

  if cell.size >= 8 * w {
    loaded_word_has_bytes(text, start + 8 * w)
    flips_each_byte(text.load_le64(start + 8 * w), terminator)
    prove every b in 0..8 { byte_of(word, b) == text[start + 8 * w + b] ^ terminator }
    prove every b in 0..8 {
      8 * w + b >= cell.size or byte_of(word, b) == cell[8 * w + b] ^ terminator
    }

    prove every b in 0..8 { 8 * w + b >= cell.size or byte_of(word, b) != 0 }
    finds_zero_byte(word, min(cell.size - 8 * w, 8))
    prove mask == through_zero_byte(word)
  }
}

spec fn is_usual(word: u64, terminator: u8, separator: u8) -> Bool {
  unusual_bytes(word, u64(terminator) * each_byte, u64(separator) * each_byte) == 0
}

spec fn looks_missing(word: u64, size: u64, terminator: u8, suspects: Suspects) -> Bool {
  terminators = u64(terminator) * each_byte
  has_bit(suspects.missing, signature(word ^ terminators, size))
    and suspects.beginnings.has(beginning_of(word, terminators))
}

// Whether lane k passes the tests of a whole cell, and those of its first `count` words.
spec fn looks_ordinary<n>(
  cells: Cut<n>,
  k: Int,
  count: Int,
  terminator: u8,
  suspects: Suspects,
) -> Bool {
  require 0 <= k < group_size, 1 <= n, count <= n

  not looks_missing(cells.words[0][k], cells.sizes[k], terminator, suspects)
    and cells.words[n - 1][k] >> 56 == 0
    and cells.sizes[k] != 1
    and every w in 0..count { is_usual(cells.words[w][k], terminator, suspects.separator) }
}

proof fn marks_bytes(word: u64) {
  claim every b in 0..8 {
    byte_of(word, b) > '"' or byte_of(word -% 0x23 * each_byte, b) >= 128
  } by bits

  claim every b in 0..8 { byte_of(word, b) > 0 or byte_of(word -% each_byte, b) >= 128 } by bits
  claim every b in 0..8 {
    byte_of(word, b) == 0 or byte_of(nonzero_bytes(word), b) == 128
  } by bits
}

proof fn shares_no_mark(x: u64, y: u64, z: u64, marks: u64) {
  require (x | y | z) & marks == 0
  claim every b in 0..8 {
    byte_of(marks, b) != 128
      or (byte_of(x, b) < 128 and byte_of(y, b) < 128 and byte_of(z, b) < 128)
  } by bits
}

proof fn has_usual_byte(word: u64, b: Int, terminator: u8, separator: u8) {
  require is_usual(word, terminator, separator), 0 <= b < 8, byte_of(word, b) != 0

  spec byte = byte_of(word, b) ^ terminator
  claim '"' < byte < 128 and byte != separator

  spec written = word ^ (u64(terminator) * each_byte)
  spec differing = written ^ (u64(separator) * each_byte)
  flips_each_byte(word, terminator)
  flips_each_byte(written, separator)
  marks_bytes(word)
  marks_bytes(written)
  marks_bytes(differing)
  shares_no_mark(written, written -% 0x23 * each_byte, differing -% each_byte, nonzero_bytes(word))
  prove byte_of(written, b) == byte and byte_of(differing, b) == byte ^ separator
  prove byte_of(differing, b) != 0
}

proof fn restores_bytes(word: u64, terminator: u8) {
  claim every b in 0..8 {
    byte_of(beginning_of(word, u64(terminator) * each_byte), b)
      == if byte_of(word, b) == 0 { 0 } else { (byte_of(word, b) ^ terminator) & 0xdf }
  } by bits
}

proof fn has_same_bytes(x: u64, y: u64) {
  require every b in 0..8 { byte_of(x, b) == byte_of(y, b) }
  claim x == y by bits
}

// A cell has only one beginning, which is the one that's made from its first cut word.
proof fn finds_beginning(word: u64, cell: [u8], terminator: u8, beginning: u64) {
  require not cell.has(terminator), has_key_bytes(word, 8, cell, terminator, 0)
  require is_beginning_of(beginning, cell)

  spec made = beginning_of(word, u64(terminator) * each_byte)
  claim beginning == made

  restores_bytes(word, terminator)
  prove every b in 0..8 { byte_of(made, b) == byte_of(beginning, b) } by {
    keys.ends_at_zero(cell, terminator, b)
  }

  has_same_bytes(made, beginning)
}

proof fn is_suspect_in_any_case(suspects: Suspects, word: [u8], cell: [u8]) {
  claim if suspects.could_be_missing(word) and cell.equals_no_case_ascii(word) {
    suspects.could_be_missing(cell)
  } by {
    // Case is in the one bit that a beginning leaves out.
    prove every b in 0..8 { (cell.get(b) else 0) & 0xdf == (word.get(b) else 0) & 0xdf }
  }
}

proof fn is_ruled_out<n>(cells: Cut<n>, k: Int, cell: [u8], terminator: u8, suspects: Suspects) {
  require 1 <= n <= max_words, not cell.has(terminator)
  require is_cut(cells.words, cells.sizes, k, n, cell, terminator)
  require looks_ordinary(cells, k, n, terminator, suspects)
  claim 0 < cell.size < 8 * n and suspects.rule_out(cell)

  prove key_byte(cell, terminator, 8 * n - 1) == 0

  keys.ends_at_zero(cell, terminator, 8 * n - 1)
  prove every i in 0..cell.size { '"' < cell[i] < 128 and cell[i] != suspects.separator } by {
    keys.ends_at_zero(cell, terminator, i)
    has_usual_byte(cells.words[i / 8][k], i % 8, terminator, suspects.separator)
  }

  flips_each_byte(cells.words[0][k], terminator)
  spec first_byte = cells.words[0][k] ^ (u64(terminator) * each_byte)
  prove byte_of(first_byte, 0) == cell[0]
  if suspects.beginnings.first_where(beginning => is_beginning_of(beginning, cell)) is some(found) {
    finds_beginning(cells.words[0][k], cell, terminator, found)
  }
}

type Slots = [[u64; slot_count]]

// Whether a slot has this cell's key and its code.
spec fn holds(slots: Slots, slot: Int, known: Known, terminator: u8) -> Bool {
  last = slots.size - 1
  0 <= slot < slot_count
    and known.written.size < 8 * slots.size
    and not known.written.has(terminator)
    and slots[last][slot] >> code_shift == known.code
    and every w in 0..slots.size {
      has_key_bytes(key_in(slots, w, slot), 8, known.written, terminator, 8 * w)
    }
}

spec fn key_in(slots: Slots, w: Int, slot: Int) -> u64 {
  require 0 <= w < slots.size, 0 <= slot < slot_count

  if w == slots.size - 1 { slots[w][slot] & key_bits } else { slots[w][slot] }
}

spec fn is_accounted_for(slots: Slots, slot: Int, known: [Known], terminator: u8) -> Bool {
  slots.size > 0
    and 0 <= slot < slot_count
    and (slots[0][slot] == vacant or any one in known { holds(slots, slot, one, terminator) })
}

proof fn stays_accounted_for(
  before: Slots,
  after: Slots,
  slot: Int,
  known: [Known],
  terminator: u8,
) {
  require is_accounted_for(before, slot, known, terminator), after.size == before.size
  require every w in 0..after.size { after[w][slot] == before[w][slot] }
  claim is_accounted_for(after, slot, known, terminator)
}

proof fn adds_code(word: u64, code: u32) {
  require byte_of(word, 7) == 0, code <= 255

  spec coded = word | (u64(code) <<% code_shift)
  claim coded & key_bits == word and coded >> code_shift == code by bits
}

// Whether the first `count` words of lane k are a slot's.
spec fn is_in_slot(words: [Lanes], k: Int, count: Int, slots: Slots, slot: Int) -> Bool {
  0 <= k < group_size
    and 0 <= slot < slot_count
    and count <= words.size
    and count <= slots.size
    and every w in 0..count { words[w][k] == key_in(slots, w, slot) }
}

proof fn is_recalled<n>(cache: Cache, cells: Cut<n>, k: Int, slot: Int, cell: [u8]) {
  spec terminator = cache.cutter.terminator

  require n == cache.cutter.words, not cell.has(terminator)
  require is_cut(cells.words, cells.sizes, k, n, cell, terminator)
  require is_in_slot(cells.words, k, n, cache.slots, slot)

  claim cell.size < 8 * n
  claim cache.known.has(Known { written: cell, code: u32(cache.slots[n - 1][slot] >> code_shift) })

  keys.ends_at_zero(cell, terminator, 0)
  prove cache.slots[0][slot] != vacant
  if cache.known.first_where(one => holds(cache.slots, slot, one, terminator)) is some(one) {
    prove every i in 0..8 * n {
      key_byte(cell, terminator, i) == key_byte(one.written, terminator, i)
    } by {
      prove byte_of(cells.words[i / 8][k], i % 8) == key_byte(cell, terminator, i)
    }

    keys.key_identifies_cell(cell, one.written, terminator, 8 * n)
  }
}
