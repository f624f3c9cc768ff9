// Reads a column that has only a few short values, as most do, about twice as fast as a `Cache`.
//
// It works in the same way, but with 16 rows in a vector, and with tables that are small enough to
// stay in registers. A cell has one slot in each table, and is kept in the first that was vacant.
import cpu/simd
import cpu/simd512
import ./cells { Stop, finished }
import ./planes { Batch, batch_size }

const group_size = 16
const max_words = 2
const max_tables = 4  // Cells of two words get only one, or there would be too few registers.
const slot_bits = 5
const slot_count = 1 << slot_bits
const multipliers_to_try = 64
const max_per_table = 13  // With more, it takes too long to find a multiplier that suits them all.

const each_byte: u32 = 0x0101_0101
const code_shift = 24
const key_bits = u32.max_value() >> 8
const vacant: u32 = 0xff00

// As in a `Cache`, these are the cell's bytes exclusive-ored with the terminator.
type Entry { words: [u32; max_words], code: u32 }

// `tables[table][word][slot]` has that word of the slot's cell. The code is in the last byte.
pub type ShortCache {
  terminator: u8,
  entries: List<Entry> = [],
  word_count: Size = 1,
  table_count: Size = 1,
  multiplier: u32 = 0x9e37_79b9,
  tables: [[[u32; slot_count]; max_words]; max_tables] = empty_tables,
}

const empty_tables = [[[vacant; slot_count]; max_words]; max_tables]

pub fn ShortCache.new(terminator: u8) -> ShortCache { ShortCache { terminator } }

// Returns false if the cell doesn't fit, and then the cache mustn't be used again.
pub fn ShortCache.remember(edit self, written: [u8], code: u32) -> Bool {
  if written.size >= 4 * max_words or code > u8.max_value() { return false }
  if written.has(@terminator) { return true }

  var entry = Entry { words: [0; max_words], code }
  for i, byte in written {
    entry.words[i / 4] |= u32(byte ^ @terminator) << (8 * (i % 4))
  }

  if @entries.has(entry) { return true }

  @entries.push(entry)
  if written.size < 4 * @word_count and @place(entry) { return true }

  @word_count = max(@word_count, written.size / 4 + 1)
  loop {
    if @table_count > (if @word_count == 1 { max_tables } else { 1 }) { return false }
    if @entries.size <= max_per_table * @table_count and @find_multiplier() { return true }
    @table_count *= 2
  }
}

fn ShortCache.find_multiplier(edit self) -> Bool {
  for _ in 0..multipliers_to_try {
    if @place_all() { return true }
    @multiplier = (@multiplier *% 0x2c92_77b5 +% 0xac56_4b05) | 1
  }

  false
}

fn ShortCache.place_all(edit self) -> Bool {
  for edit table in @tables[..@table_count] { table[0].fill(vacant) }
  for i in 0..@entries.size {
    if not @place(@entries[i]) { return false }
  }

  true
}

fn ShortCache.place(edit self, entry: Entry) -> Bool {
  var hash = entry.words[0]
  if @word_count > 1 { hash = mix(hash, entry.words[1], @multiplier) }
  for edit table in @tables[..@table_count] {
    hash = hash *% @multiplier
    slot = Int(hash >> (32 - slot_bits))
    if table[0][slot] != vacant { continue }

    for w in 0..@word_count { table[w][slot] = entry.words[w] }
    table[@word_count - 1][slot] |= entry.code << code_shift
    return true
  }

  false
}

inline fn mix(first: u32, second: u32, multiplier: u32) -> u32 {
  (first *% multiplier).rotate_left(16) ^ second
}

// Reads the cells that it remembers, from a row on, and writes their codes.
pub simd fn ShortCache.read(
  self,
  text: [u8],
  edit cursors: Batch,
  edit codes: Batch,
  first: Size,
) -> Stop {
  simd512.enable()
  simd.enable_gathers()
  match (@word_count, @table_count) {
    (1, 1) => @read_with<1, 1>(text, edit cursors, edit codes, first)
    (1, 2) => @read_with<1, 2>(text, edit cursors, edit codes, first)
    (1, _) => @read_with<1, max_tables>(text, edit cursors, edit codes, first)
    else => @read_with<max_words, 1>(text, edit cursors, edit codes, first)
  }
}

inline fn ShortCache.read_with<word_count, table_count>(
  self,
  text: [u8],
  edit cursors: Batch,
  edit codes: Batch,
  first: Size,
) -> Stop {
  (multiplier, terminators) = (@multiplier, u32(@terminator) * each_byte)
  for group in first / group_size..batch_size / group_size {
    row = group * group_size
    var starts = [u32(0); group_size]
    var sizes = [u32(0); group_size]
    var open = [u32.max_value(); group_size]
    var words = [[u32(0); group_size]; word_count]
    for k in 0..group_size { starts[k] = cursors[row + k] }
    for w in 0..word_count {
      var loaded = [u32(0); group_size]
      shifted = text[4 * w..]
      for k in 0..group_size { loaded[k] = shifted.load_le32(Int(starts[k])) }
      for k in 0..group_size {
        word = loaded[k] ^ terminators
        zeros = (word -% each_byte) & ~word & (0x80 * each_byte)
        mask = (zeros ^ (zeros -% 1)) & open[k]
        words[w][k] = word & mask
        sizes[k] += u32(mask.count_ones())
        open[k] = if zeros == 0 { open[k] } else { 0 }
      }
    }

    var hashes = copy words[0], found = [u32(0); group_size], doubts = [u32.max_value(); group_size]
    if word_count > 1 {
      for k in 0..group_size {
        hashes[k] = mix(hashes[k], words[word_count - 1][k], multiplier)
      }
    }

    for t in 0..table_count {
      var differences = [u32(0); group_size]
      var last = [u32(0); group_size]
      var slots = [u32(0); group_size]
      for k in 0..group_size { hashes[k] = hashes[k] *% multiplier }
      for k in 0..group_size { slots[k] = hashes[k] >> (32 - slot_bits) }
      for w in 0..word_count {
        own = @tables[t][w]
        for k in 0..group_size { last[k] = own[slots[k]] }
        for k in 0..group_size {
          differences[k] |= words[w][k]
            ^ (if w == word_count - 1 { last[k] & key_bits } else { last[k] })
        }
      }

      for k in 0..group_size {
        found[k] = if t == 0 or differences[k] == 0 { last[k] } else { found[k] }
        doubts[k] = min(doubts[k], differences[k])
      }
    }

    var unread: u32 = 0
    for k in 0..group_size {
      unread |= if doubts[k] != 0 { u32(1) << k } else { 0 }
    }

    for k in 0..group_size { codes[group * group_size + k] = found[k] >> code_shift }
    for k in 0..group_size {
      cursors[group * group_size + k] = starts[k] + if doubts[k] != 0 { 0 } else { sizes[k] >> 3 }
    }

    if unread != 0 { return Stop { row, unread, next: row + group_size } }
  }

  finished
}
