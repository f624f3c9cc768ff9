part of short_cells

spec fn Entry.stands_for(self, known: Known, terminator: u8, word_count: Int) -> Bool {
  @code == known.code
    and @code <= 255
    and known.written.size < 4 * word_count
    and not known.written.has(terminator)
    and every w in 0..max_words {
      has_key_bytes(@words[w], 4, known.written, terminator, 4 * w)
    }
}

spec fn Entry.is_in(self, table: Table, slot: Int, word_count: Int) -> Bool {
  coded = @code <<% code_shift
  0 <= slot < slot_count
    and if word_count == 1 {
      table[0][slot] == @words[0] | coded
    } else {
      table[0][slot] == @words[0] and table[1][slot] == @words[1] | coded
    }
}

spec fn ShortCache.has_known_entries(self) -> Bool {
  every entry in @entries {
    any one in @known { entry.stands_for(one, @terminator, @word_count) }
  }
}

spec fn ShortCache.has_readable_shape(self) -> Bool {
  (@word_count == 1 and (@table_count == 1 or @table_count == 2 or @table_count == max_tables))
    or (@word_count == max_words and @table_count == 1)
}

spec fn ShortCache.has_only_entries(self) -> Bool {
  @table_count <= max_tables and every t in 0..@table_count {
    every slot in 0..slot_count {
      @tables[t][0][slot] == vacant
        or any entry in @entries { entry.is_in(@tables[t], slot, @word_count) }
    }
  }
}

spec fn ShortCache.differs_only_in_layout(self, other: ShortCache) -> Bool {
  @terminator == other.terminator
    and @entries == other.entries
    and @known == other.known
    and @word_count == other.word_count
    and @table_count == other.table_count
}

spec fn differs_only_at(a: Table, b: Table, slot: Int) -> Bool {
  every other in 0..slot_count {
    other == slot or (a[0][other] == b[0][other] and a[1][other] == b[1][other])
  }
}

proof fn adds_byte(word: u32, at: Int, byte: u8) {
  require 0 <= at < 4, byte_of(word, at) == 0
  claim every b in 0..4 {
    byte_of(word | (u32(byte) <<% (8 * at)), b) == if b == at { byte } else { byte_of(word, b) }
  } by bits
}

// Whether lane k has the first `count` words of a cell's key, and its size as far as those go.
spec fn is_cut(
  words: [Lanes],
  sizes: Lanes,
  k: Int,
  count: Int,
  cell: [u8],
  terminator: u8,
) -> Bool {
  0 <= k < group_size
    and count <= words.size
    and sizes[k] == 8 * min(cell.size + 1, 4 * count)
    and every w in 0..count { has_key_bytes(words[w][k], 4, cell, terminator, 4 * w) }
}

spec fn open_after(cell: [u8], word_count: Int) -> u32 {
  if cell.size >= 4 * word_count { u32.max_value() } else { 0 }
}

proof fn finds_zero_byte(word: u32, zero: Int) {
  require 0 <= zero <= 4
  require every b in 0..4 { b > zero or (byte_of(word, b) == 0) == (b == zero) }

  spec zeros = mark_zero_bytes(word)
  spec mask = zeros ^ (zeros -% 1)
  claim every b in 0..4 {
    byte_of(word & mask, b) == if b < zero { byte_of(word, b) } else { 0 }
  } by bits

  claim mask.count_ones() == 8 * min(zero + 1, 4) by bits
  claim (zeros == 0) == (zero == 4) by bits
}

proof fn loads_bytes(text: [u8], at: Int) {
  require 0 <= at, at + 4 <= text.size
  claim every b in 0..4 { byte_of(text.load_le32(at), b) == text[at + b] }
}

proof fn cuts_word(text: [u8], start: Int, terminator: u8, w: Int) {
  require 0 <= start, 0 <= w < max_words, start + 4 * w + 4 <= text.size

  spec cell = cell_at(text, start, terminator)
  spec word = text[4 * w..].load_le32(start) ^ (u32(terminator) * each_byte)
  spec zeros = mark_zero_bytes(word)
  spec mask = (zeros ^ (zeros -% 1)) & open_after(cell, w)
  claim has_key_bytes(word & mask, 4, cell, terminator, 4 * w)
  claim 8 * min(cell.size + 1, 4 * w) + mask.count_ones() == 8 * min(cell.size + 1, 4 * w + 4)
  claim (zeros == 0 and cell.size >= 4 * w) == (cell.size >= 4 * w + 4)

  if cell.size >= 4 * w {
    loads_bytes(text[4 * w..], start)
    prove every b in 0..4 { byte_of(word, b) == text[start + 4 * w + b] ^ terminator }
    prove every b in 0..4 {
      4 * w + b >= cell.size or byte_of(word, b) == cell[4 * w + b] ^ terminator
    }

    prove every b in 0..4 { 4 * w + b >= cell.size or byte_of(word, b) != 0 }
    finds_zero_byte(word, min(cell.size - 4 * w, 4))
    prove mask == zeros ^ (zeros -% 1)
  }
}

spec fn key_in(table: Table, w: Int, slot: Int, word_count: Int) -> u32 {
  require 0 <= w < max_words, 0 <= slot < slot_count

  if w == word_count - 1 { table[w][slot] & key_bits } else { table[w][slot] }
}

// Whether the first `count` words of lane k are a slot's.
spec fn is_in_slot(words: [Lanes], k: Int, count: Int, table: Table, slot: Int) -> Bool {
  0 <= k < group_size
    and 0 <= slot < slot_count
    and count <= words.size <= max_words
    and every w in 0..count { words[w][k] == key_in(table, w, slot, words.size) }
}

spec fn is_found_in(words: [Lanes], k: Int, last: u32, table: Table, slot: Int) -> Bool {
  words.size > 0
    and is_in_slot(words, k, words.size, table, slot)
    and last == table[words.size - 1][slot]
}

spec fn ShortCache.has_in_a_slot(self, words: [Lanes], k: Int, last: u32) -> Bool {
  @table_count <= max_tables and any t in 0..@table_count {
    any slot in 0..slot_count { is_found_in(words, k, last, @tables[t], slot) }
  }
}

proof fn adds_code(word: u32, code: u32) {
  require byte_of(word, 3) == 0, code <= 255

  spec coded = word | (code <<% code_shift)
  claim coded & key_bits == word and coded >> code_shift == code by bits
}

proof fn is_recalled(cache: ShortCache, words: [Lanes], k: Int, last: u32, cell: [u8]) {
  spec terminator = cache.terminator

  require cache.is_sound(), words.size == cache.word_count, not cell.has(terminator)
  require 0 <= k < group_size, cache.has_in_a_slot(words, k, last)
  require every w in 0..words.size { has_key_bytes(words[w][k], 4, cell, terminator, 4 * w) }

  spec is_right = cell.size < 4 * words.size
    and cache.known.has(Known { written: cell, code: last >> code_shift })
  claim is_right

  keys.ends_at_zero(cell, terminator, 0)
  prove every t in 0..cache.table_count {
    every slot in 0..slot_count {
      if is_found_in(words, k, last, cache.tables[t], slot) { is_right }
    }
  } by {
    prove words[0][k] == key_in(cache.tables[t], 0, slot, words.size)
    if cache.entries.first_where(entry => entry.is_in(cache.tables[t], slot, words.size))
        is some(entry) {
      if cache.known.first_where(one => entry.stands_for(one, terminator, words.size))
          is some(one) {
        adds_code(entry.words[words.size - 1], entry.code)
        keys.key_identifies_cell(cell, one.written, terminator, 4 * words.size)
      }
    }
  }
}
