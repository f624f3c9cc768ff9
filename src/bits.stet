// Sets of parts, packed 64 to a word. Part n is bit n % 64 of the word at position n / 64.
//
// A search intersects one small set with many others. So the small one, a Selection, lists just the
// words that it has parts in, and each of the others, a Column, finds any word in constant time.

const word_bits = 64
const page_words = 64
const block_words = 256  // A vector loop counts this many words between tests of its limit.

// A column keeps its empty words too, unless that would take over this many times as many words.
const max_padding = 8

// `words[i]` is the word at `positions[i]`. Positions rise, and a word that isn't listed is empty.
pub type Selection { positions: List<u32> = [], words: List<u64> = [] }

pub fn Selection.new() -> Selection { Selection {} }

// Parts have to be added in rising order.
pub fn Selection.add(edit self, part: Size) {
  @add_word(u32(part / word_bits), u64(1) << (part % word_bits))
}

// Adds the parts of `later`, which all have to come after those that are here.
pub fn Selection.append(edit self, later: Selection) {
  for i, position in later.positions { @add_word(position, later.words[i]) }
}

inline fn Selection.add_word(edit self, position: u32, word: u64) {
  require @positions.is_empty() or @positions[@positions.size - 1] <= position

  if @positions.last() == position {
    @words[@words.size - 1] |= word
  } else {
    @positions.push(position)
    @words.push(word)
  }
}

pub simd fn Selection.count(self) -> Size {
  var count = 0
  for word in @words { count += word.count_ones() }
  count
}

// Counts the parts that are also in the column.
pub simd fn Selection.count_shared(self, column: Column) -> Size {
  if @lines_up_with(column) { return count_both(@words, column.parts.words) }

  var count = 0
  for i, position in @positions { count += (@words[i] & column.word_at(position)).count_ones() }
  count
}

// The same, but gives up and returns none once the count reaches the limit.
pub simd fn Selection.count_shared_below(self, column: Column, limit: Size) -> Size? {
  var count = 0
  if @lines_up_with(column) {
    for start in 0..@words.size by block_words {
      end = min(start + block_words, @words.size)
      count += count_both(@words[start..end], column.parts.words[start..end])
      if count >= limit { break }
    }
  } else {
    for i, position in @positions {
      count += (@words[i] & column.word_at(position)).count_ones()
      if count >= limit { break }
    }
  }

  if count < limit { count } else { none }
}

// Whether both list every word, so that vector instructions can run along them side by side.
inline fn Selection.lines_up_with(self, column: Column) -> Bool {
  column.is_dense() and @words.size == column.parts.words.size
}

inline fn count_both(left: [u64], right: [u64]) -> Size {
  require left.size == right.size

  var count = 0
  for i, word in left { count += (word & right[i]).count_ones() }
  count
}

pub simd fn Selection.is_within(self, column: Column) -> Bool {
  for i, position in @positions {
    if @words[i] & ~column.word_at(position) != 0 { return false }
  }

  true
}

// Replaces this selection with the parts that are in both of the others, and reuses its memory.
pub simd fn Selection.set_to_shared(edit self, from: Selection, column: Column) {
  var room = from.words.size
  if from.lines_up_with(column) {
    count = count_both(from.words, column.parts.words)

    // With a part for each word, it's quicker to keep the few empty words and stay lined up.
    if count >= from.words.size {
      @positions.clear()
      @positions.extend(from.positions)
      @words.clear()
      for i, word in from.words { @words.push(word & column.parts.words[i]) }
      return
    }

    room = count + 1
  }

  @positions.grow_to(room, 0)
  @words.grow_to(room, 0)

  // An empty word is written and then overwritten, since a branch here would often be mispredicted.
  var kept = 0
  for i, position in from.positions {
    word = from.words[i] & column.word_at(position)
    @positions[kept] = position
    @words[kept] = word
    kept += Int(word != 0)
  }

  @positions.truncate(kept)
  @words.truncate(kept)
}

// Says which of 64 neighboring words a column lists, and how many it lists before them.
type Page { listed: u64 = 0, listed_before: u32 = 0 }

// A dense column lists every word, and has no pages. A sparse one, such as a small material lot's,
// finds its words through pages, so that thousands of lots don't each take a bit for every part.
pub type Column { pub readonly parts: Selection, pages: List<Page> }

// Sets that are intersected have to be drawn from the same parts, which are `0..part_count`.
pub fn Column.new(take parts: Selection, part_count: Size) -> Column {
  word_count = part_count.ceil_div(word_bits)
  if parts.words.size * max_padding >= word_count {
    dense_column(parts, word_count)
  } else {
    sparse_column(parts, word_count)
  }
}

fn dense_column(parts: Selection, word_count: Size) -> Column {
  var words = List.filled(word_count, u64(0))
  for i, position in parts.positions { words[position] = parts.words[i] }
  positions = List.filled_by(word_count, position => u32(position))
  Column { parts: Selection { positions, words }, pages: [] }
}

fn sparse_column(take parts: Selection, word_count: Size) -> Column {
  var pages = List.filled(word_count.ceil_div(page_words), Page {})
  for i, position in parts.positions {
    edit page = pages[position / page_words]
    if page.listed == 0 { page.listed_before = u32(i) }
    page.listed |= u64(1) << (position % page_words)
  }

  Column { parts, pages }
}

inline fn Column.is_dense(self) -> Bool { @pages.is_empty() }

inline fn Column.word_at(self, position: u32) -> u64 {
  if @is_dense() { return @parts.words[position] }

  page = @pages[position / page_words]
  bit = u64(1) << (position % page_words)
  if page.listed & bit == 0 { return 0 }
  @parts.words[page.listed_before + (page.listed & (bit - 1)).count_ones()]
}
