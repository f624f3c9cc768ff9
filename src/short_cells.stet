// Reads a column that has only a few short values, as most do, about twice as fast as a `Cache`.
//
// It works in the same way, but with 16 rows in a vector, and with tables that are small enough to
// stay in registers. A cell has one slot in each table, and is kept in the first that was vacant.
part proofs/short_cells

import cpu/simd
import cpu/simd512
import ./cells { Stop, finished }
import ./keys { Known, cell_at, has_key_bytes, is_known, key_byte }
import ./planes { Batch, batch_size }

const group_size = 16
const max_words = 2
const max_tables = 4  // Cells of two words get only one, or there would be too few registers.
const slot_bits = 5
const slot_count = 1 << slot_bits
const multipliers_to_try = 64
const max_per_table = 13  // With more, it takes too long to find a multiplier that suits them all.

const each_byte: u32 = 0x0101_0101
const code_shift = 24
const key_bits = u32.max_value() >> 8
const vacant: u32 = 0xff00

// As in a `Cache`, these are the cell's bytes exclusive-ored with the terminator.
type Entry { words: [u32; max_words], code: u32 }

// `table[word][slot]` has that word of the slot's cell. The code is in the last byte.
type Table = [[u32; slot_count]; max_words]

pub type ShortCache {
  pub readonly terminator: u8,
  entries: List<Entry> = [],
  word_count: Size = 1,
  table_count: Size = 1,
  multiplier: u32 = 0x9e37_79b9,
  tables: [Table; max_tables] = empty_tables,
  pub readonly known: ProofOnly<List<Known>> = proof_only([]),  // all that it has been told
}

// Whether it may be used, because all that its tables hold is known.
pub spec fn ShortCache.is_sound(self) -> Bool {
  opaque
  @has_known_entries() and @has_readable_shape() and @has_only_entries()
}

const empty_tables = [[[vacant; slot_count]; max_words]; max_tables]

pub fn ShortCache.new(terminator: u8) -> ShortCache {
  claim result.is_sound() and result.terminator == terminator and result.known.is_empty()

  ShortCache { terminator }
}

// Returns false if the cell doesn't fit, and then the cache mustn't be used again.
pub fn ShortCache.remember(edit self, written: [u8], code: u32) -> Bool {
  proved require @is_sound()
  claim if result { @is_sound() }
  claim @terminator == old @terminator and @known == old @known + [Known { written, code }]

  @known = proof_only(@known + [Known { written, code }])
  if written.size >= 4 * max_words or code > u8.max_value() { return false }
  if written.has(@terminator) { return true }

  entry = Entry { words: key_of(written, @terminator), code }
  if @entries.has(entry) { return true }

  @entries.push(entry)
  if written.size < 4 * @word_count and @place(entry) { return true }

  @word_count = max(@word_count, written.size / 4 + 1)
  loop {
    invariant @has_known_entries()
      and (@table_count == 1 or @table_count == 2 or @table_count == 4 or @table_count == 8)

    if @table_count > (if @word_count == 1 { max_tables } else { 1 }) { return false }
    if @entries.size <= max_per_table * @table_count and @find_multiplier() { return true }
    @table_count *= 2
  }
}

inline fn key_of(written: [u8], terminator: u8) -> [u32; max_words] {
  proved require written.size < 4 * max_words
  claim every w in 0..max_words { has_key_bytes(result[w], 4, written, terminator, 4 * w) }

  var words = [u32(0); max_words]
  for i, byte in written {
    invariant every w in 0..max_words {
      has_key_bytes(words[w], 4, written[..i], terminator, 4 * w)
    }

    proof adds_byte(words[i / 4], i % 4, byte ^ terminator)
    words[i / 4] |= u32(byte ^ terminator) << (8 * (i % 4))
  }

  words
}

fn ShortCache.find_multiplier(edit self) -> Bool {
  proved require @has_readable_shape()
  claim @has_only_entries() and @differs_only_in_layout(old self)

  for i in 0..multipliers_to_try {
    invariant @differs_only_in_layout(old self) and (i == 0 or @has_only_entries())

    if @place_all() { return true }
    @multiplier = (@multiplier *% 0x2c92_77b5 +% 0xac56_4b05) | 1
  }

  false
}

fn ShortCache.place_all(edit self) -> Bool {
  proved require @has_readable_shape()
  claim @has_only_entries() and @differs_only_in_layout(old self)

  for edit table in @tables[..@table_count] { table[0].fill(vacant) }
  for i in 0..@entries.size {
    if not @place(@entries[i]) { return false }
  }

  true
}

fn ShortCache.place(edit self, entry: Entry) -> Bool {
  proved require @has_readable_shape() and @has_only_entries()
  proved require @entries.has(entry)
  claim @has_only_entries() and @differs_only_in_layout(old self)

  var hash = entry.words[0]
  if @word_count > 1 { hash = mix(hash, entry.words[1], @multiplier) }
  for t in 0..@table_count {
    hash = hash *% @multiplier
    slot = Int(hash >> (32 - slot_bits))
    if @tables[t][0][slot] != vacant { continue }

    write_entry(edit @tables[t], slot, entry, @word_count)
    return true
  }

  false
}

inline fn write_entry(edit table: Table, slot: Size, entry: Entry, word_count: Size) {
  proved require 1 <= word_count <= max_words
  claim entry.is_in(table, slot, word_count) and differs_only_at(table, old table, slot)

  for w in 0..word_count { table[w][slot] = entry.words[w] }

  table[word_count - 1][slot] |= entry.code << code_shift
}

inline fn mix(first: u32, second: u32, multiplier: u32) -> u32 {
  (first *% multiplier).rotate_left(16) ^ second
}

// Reads the cells that it remembers, from a row on, and writes their codes.
pub simd fn ShortCache.read(
  self,
  text: [u8],
  edit cursors: Batch,
  edit codes: Batch,
  first: Size,
) -> Stop {
  proved require @is_sound() and first % group_size == 0 and first < batch_size
  claim result.is_tidy(first, group_size, (old cursors, cursors), (old codes, codes))
  claim every row in 0..batch_size {
    if result.has_read(first, row) {
      is_known(@known, @terminator, text, (old cursors)[row], cursors[row], codes[row])
    }
  }

  simd512.enable()
  simd.enable_gathers()
  match (@word_count, @table_count) {
    (1, 1) => @read_with<1, 1>(text, edit cursors, edit codes, first)
    (1, 2) => @read_with<1, 2>(text, edit cursors, edit codes, first)
    (1, _) => @read_with<1, max_tables>(text, edit cursors, edit codes, first)
    else => @read_with<max_words, 1>(text, edit cursors, edit codes, first)
  }
}

inline fn ShortCache.read_with<word_count, table_count>(
  self,
  text: [u8],
  edit cursors: Batch,
  edit codes: Batch,
  first: Size,
) -> Stop {
  proved require @is_sound() and first % group_size == 0 and first < batch_size
  proved require word_count == @word_count and table_count == @table_count
  claim result.is_tidy(first, group_size, (old cursors, cursors), (old codes, codes))
  claim every row in 0..batch_size {
    if result.has_read(first, row) {
      is_known(@known, @terminator, text, (old cursors)[row], cursors[row], codes[row])
    }
  }

  for group in first / group_size..batch_size / group_size {
    invariant every row in 0..batch_size {
      if first <= row < group * group_size {
        is_known(@known, @terminator, text, (old cursors)[row], cursors[row], codes[row])
      } else {
        cursors[row] == (old cursors)[row] and codes[row] == (old codes)[row]
      }
    }

    row = group * group_size
    var starts = [u32(0); group_size]
    for k in 0..group_size { starts[k] = cursors[row + k] }
    Cut { words, sizes } = cut<word_count>(text, starts, @terminator)
    Lookup { found, doubts } = @look_up<word_count, table_count>(words)
    prove every k in 0..group_size {
      doubts[k] != 0
        or is_known(
          @known,
          @terminator,
          text,
          starts[k],
          starts[k] + (sizes[k] >> 3),
          found[k] >> code_shift,
        )
    } by {
      is_recalled(self, words, k, found[k], cell_at(text, starts[k], @terminator))
    }

    var unread: u32 = 0
    for k in 0..group_size {
      invariant every j in 0..32 { has_bit32(unread, j) == (j < k and doubts[j] != 0) }

      unread |= if doubts[k] != 0 { u32(1) << k } else { 0 }
    }

    for k in 0..group_size { codes[group * group_size + k] = found[k] >> code_shift }
    for k in 0..group_size {
      cursors[group * group_size + k] = starts[k] + if doubts[k] != 0 { 0 } else { sizes[k] >> 3 }
    }

    if unread != 0 { return Stop { row, unread, next: row + group_size } }
  }

  finished
}

type Lanes = [u32; group_size]

// It's as in a `Cache`, except that `sizes` are in bits.
type Cut<n> { words: [Lanes; n], sizes: Lanes }

inline fn cut<n>(text: [u8], starts: Lanes, terminator: u8) -> Cut<n> {
  proved require 1 <= n <= max_words
  claim every k in 0..group_size {
    starts[k] + 4 * n <= text.size
      and is_cut(result.words, result.sizes, k, n, cell_at(text, starts[k], terminator), terminator)
  }

  var sizes = [u32(0); group_size]
  var open = [u32.max_value(); group_size]
  var words = [[u32(0); group_size]; n]
  for w in 0..n {
    invariant every j in 0..group_size {
      cell = cell_at(text, starts[j], terminator)
      (w == 0 or starts[j] + 4 * w <= text.size)
        and is_cut(words, sizes, j, w, cell, terminator)
        and open[j] == open_after(cell, w)
    }

    var loaded = [u32(0); group_size]
    shifted = text[4 * w..]
    for k in 0..group_size { loaded[k] = shifted.load_le32(Int(starts[k])) }
    for k in 0..group_size {
      proof cuts_word(text, starts[k], terminator, w)
      word = loaded[k] ^ (u32(terminator) * each_byte)
      zeros = mark_zero_bytes(word)
      mask = (zeros ^ (zeros -% 1)) & open[k]
      words[w][k] = word & mask
      sizes[k] += u32(mask.count_ones())
      open[k] = if zeros == 0 { open[k] } else { 0 }
    }
  }

  Cut { words, sizes }
}

// Sets the top bit of the first zero byte, and perhaps of later bytes.
inline fn mark_zero_bytes(word: u32) -> u32 { (word -% each_byte) & ~word & (0x80 * each_byte) }

// Unless a lane is in doubt, `found` has the last word of a slot that holds its cell.
type Lookup { found: Lanes, doubts: Lanes }

inline fn ShortCache.look_up<word_count, table_count>(self, words: [Lanes; word_count]) -> Lookup {
  proved require @has_readable_shape() and word_count == @word_count and table_count == @table_count
  claim every k in 0..group_size {
    result.doubts[k] != 0 or @has_in_a_slot(words, k, result.found[k])
  }

  multiplier = @multiplier
  var hashes = copy words[0], found = [u32(0); group_size], doubts = [u32.max_value(); group_size]
  if word_count > 1 {
    for k in 0..group_size {
      hashes[k] = mix(hashes[k], words[word_count - 1][k], multiplier)
    }
  }

  for t in 0..table_count {
    var differences = [u32(0); group_size]
    var last = [u32(0); group_size]
    var slots = [u32(0); group_size]
    for k in 0..group_size { hashes[k] = hashes[k] *% multiplier }
    for k in 0..group_size { slots[k] = hashes[k] >> (32 - slot_bits) }
    for w in 0..word_count {
      own = @tables[t][w]
      for k in 0..group_size { last[k] = own[slots[k]] }
      for k in 0..group_size {
        invariant every j in 0..group_size {
          differences[j] != 0
            or is_in_slot(words, j, if j < k { w + 1 } else { w }, @tables[t], slots[j])
        }

        key = if w == word_count - 1 { last[k] & key_bits } else { last[k] }
        differences[k] |= words[w][k] ^ key
        prove differences[k] != 0 or words[w][k] == key
      }
    }

    prove every j in 0..group_size { differences[j] != 0 or @has_in_a_slot(words, j, last[j]) }
    for k in 0..group_size {
      invariant every j in 0..group_size {
        doubts[j] != 0 or ((t > 0 or j < k) and @has_in_a_slot(words, j, found[j]))
      }

      found[k] = if t == 0 or differences[k] == 0 { last[k] } else { found[k] }
      doubts[k] = min(doubts[k], differences[k])
    }
  }

  Lookup { found, doubts }
}
