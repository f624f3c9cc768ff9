part of bits

spec fn is_in_word(part: Int, position: Int, word: u64) -> Bool {
  part >= 0 and part / word_bits == position and has_bit(word, part % word_bits)
}

spec fn is_in_words(part: Int, words: [u64]) -> Bool {
  0 <= part < words.size * word_bits and has_bit(words[part / word_bits], part % word_bits)
}

// Whether a word has just those parts of another that are in the column.
spec fn is_shared(word: u64, position: Int, other: u64, column: Column) -> Bool {
  every b in 0..word_bits {
    has_bit(word, b) == (has_bit(other, b) and column.parts.has(word_bits * position + b))
  }
}

pub proof fn intersects(x: u64, y: u64) {
  claim every b in 0..64 { has_bit(x & y, b) == (has_bit(x, b) and has_bit(y, b)) } by bits
}

pub proof fn has_lowest_bit(word: u64) {
  claim word == 0 or has_bit(word, word.trailing_zeros()) by bits
}

pub proof fn compares_words(x: u64, y: u64) {
  spec lowest = (x & ~y).trailing_zeros()
  claim x & ~y == 0 or (has_bit(x, lowest) and not has_bit(y, lowest)) by bits
  claim x & ~y != 0 or every b in 0..64 { not has_bit(x, b) or has_bit(y, b) } by bits
  claim (x & y == x) == (x & ~y == 0) by bits
}

proof fn inverts_below(word: u64, end: Int) {
  require 0 <= end < word_bits
  claim every b in 0..64 { has_bit(~word, b) == not has_bit(word, b) } by bits
  claim every b in 0..64 {
    has_bit(~word & ((u64(1) <<% end) -% 1), b) == (b < end and not has_bit(word, b))
  } by bits
}

proof fn counts_up(positions: [u32]) {
  require every j in 0..positions.size {
    every i in 0..j { positions[i] < positions[j] }
  }

  decreases positions.size
  claim every i, position in positions {
    i <= position <= positions[positions.size - 1] - (positions.size - 1 - i)
  }

  if positions.size > 0 { counts_up(positions[..positions.size - 1]) }
}

proof fn counts_words(selection: Selection, count: Int, end: Int) {
  require 0 <= count <= selection.words.size, 0 <= end
  require every i, position in selection.positions { (i < count) == (position < end) }
  decreases count
  claim count_first(end * word_bits, part => selection.has(part))
    == selection.words[..count].sum(word => word.count_ones())

  if count > 0 {
    spec position = Int(selection.positions[count - 1])
    spec word = selection.words[count - 1]
    counts_words(selection, count - 1, position)
    planes.counts_ones(word, word_bits)
    planes.counts_more(
      position * word_bits,
      word_bits,
      part => selection.has(part),
      bit => has_bit(word, bit),
    )
    planes.counts_none((position + 1) * word_bits, end * word_bits, part => selection.has(part))
  }
}

proof fn counts_all_words(selection: Selection) {
  claim count_where(part => selection.has(part)) == selection.words.sum(word => word.count_ones())

  counts_words(selection, selection.words.size, 1 << 32)
}

pub proof fn counts_alike(a: fn(Int) -> Bool, b: fn(Int) -> Bool) {
  require every part in 0..word_bits << 32 { a(part) == b(part) }
  claim count_where(a) == count_where(b)
}

spec fn ones_before(word: u64, bit: Int) -> Int {
  require 0 <= bit < 64

  (word & ((u64(1) <<% bit) -% 1)).count_ones()
}

// Whether its page says where a position is listed, or rightly says that it isn't.
spec fn is_paged(position: u32, positions: [u32], page: Page) -> Bool {
  if has_bit(page.listed, position % page_words) {
    positions.get(page.listed_before + ones_before(page.listed, position % page_words)) == position
  } else {
    not positions.has(position)
  }
}

spec fn are_pages_of(positions: [u32], pages: [Page]) -> Bool {
  every position: u32 {
    position / page_words >= pages.size
      or is_paged(position, positions, pages[position / page_words])
  }
}

spec fn ends_pages(positions: [u32], pages: [Page]) -> Bool {
  last = positions.last() else return false
  pages.get(last / page_words) is some(page)
    and page.listed_before + page.listed.count_ones() == positions.size
}

proof fn lists_highest(listed: u64, bit: Int) {
  require 0 <= bit < 64, every b in 0..64 { b < bit or not has_bit(listed, b) }

  spec after = listed | (u64(1) <<% bit)
  claim after.count_ones() == listed.count_ones() + 1 by bits
  claim after & ((u64(1) <<% bit) -% 1) == listed by bits
  claim every b in 0..64 {
    b >= bit or after & ((u64(1) <<% b) -% 1) == listed & ((u64(1) <<% b) -% 1)
  } by bits
}

proof fn lists_one_more(positions: [u32], added: u32, before: [Page], after: [Page]) {
  spec at = added / page_words

  require are_pages_of(positions, before), positions.is_empty() or ends_pages(positions, before)
  require every position in positions {
    position < added and position <= positions[positions.size - 1]
  }

  require after.size == before.size,
    at < before.size,
    every i in 0..before.size { i == at or after[i] == before[i] }
  require after[at].listed == before[at].listed | (u64(1) <<% (added % page_words))
  require after[at].listed_before
    == if before[at].listed == 0 { positions.size } else { Int(before[at].listed_before) }

  claim are_pages_of(positions + [added], after) and ends_pages(positions + [added], after)

  spec listed = before[at].listed
  prove every b in 0..64 {
    not has_bit(listed, b) or positions.has(u32(at * page_words + b))
  }

  lists_highest(listed, added % page_words)
  has_lowest_bit(listed)
  prove after[at].listed_before + listed.count_ones() == positions.size
  prove every position: u32 {
    position / page_words >= after.size
      or is_paged(position, positions + [added], after[position / page_words])
  } by {
    prove is_paged(position, positions, before[position / page_words])
    spec bit = position % page_words
    if position == added {
      prove ones_before(after[at].listed, bit) == listed.count_ones()
    } else if position / page_words == at and has_bit(listed, bit) {
      prove position < added and listed != 0
      prove ones_before(after[at].listed, bit) == ones_before(listed, bit)
    }
  }
}
