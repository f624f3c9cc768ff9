// Sets of parts, packed 64 to a word. Part n is bit n % 64 of the word at position n / 64.
//
// A search intersects one small set with many others. So the small one, a Selection, lists just the
// words that it has parts in, and each of the others, a Column, finds any word in constant time.
import cpu/simd512

const word_bits = 64
const page_words = 64

// A column keeps its empty words too, unless that would take over this many times as many words.
const max_padding = 8

// `words[i]` is the word at `positions[i]`. Positions rise, and a word that isn't listed is empty.
pub type Selection { positions: List<u32> = [], words: List<u64> = [] }

pub fn Selection.new() -> Selection { Selection {} }

// Parts have to be added in rising order.
pub fn Selection.add(edit self, part: Size) {
  require @positions.is_empty() or @positions[@positions.size - 1] <= part / word_bits

  (position, word) = (u32(part / word_bits), u64(1) << (part % word_bits))
  if @positions.last() == position {
    @words[@words.size - 1] |= word
  } else {
    @positions.push(position)
    @words.push(word)
  }
}

pub simd fn Selection.count(self) -> Size {
  simd512.enable()
  var count = 0
  for word in @words { count += word.count_ones() }
  count
}

pub fn Selection.word_count(self) -> Size { @words.size }

pub fn Selection.first(self) -> Size? {
  i = try @words.find_where(word => word != 0)
  Int(@positions[i]) * word_bits + @words[i].trailing_zeros()
}

// Returns the parts in rising order.
pub simd fn Selection.list(self) -> List<Size> {
  var parts = List<Size>()
  for i, position in @positions {
    var word = @words[i]
    while word != 0 {
      parts.push(Int(position) * word_bits + word.trailing_zeros())
      word &= word - 1
    }
  }

  parts
}

// Whether the test holds for each word that's listed, given its position.
pub inline fn Selection.all_words(self, test: fn(u32, u64) -> Bool) -> Bool {
  for i, position in @positions {
    if not test(position, @words[i]) { return false }
  }

  true
}

// Whether both list every word, so that vector instructions can run along them side by side.
inline fn Selection.lines_up_with(self, column: Column) -> Bool {
  column.is_dense() and @words.size == column.parts.words.size
}

pub simd fn Selection.is_within(self, column: Column) -> Bool {
  for i, position in @positions {
    if @words[i] & ~column.word_at(position) != 0 { return false }
  }

  true
}

// Drops the parts that aren't in the column.
pub simd fn Selection.keep_shared(edit self, column: Column) {
  if @lines_up_with(column) {
    for i, edit word in @words { word &= column.parts.words[i] }
    return
  }

  // An empty word is written and then overwritten, since a branch here would often be mispredicted.
  var kept = 0
  for i in 0..@words.size {
    position = @positions[i]
    word = @words[i] & column.word_at(position)
    @positions[kept] = position
    @words[kept] = word
    kept += Int(word != 0)
  }

  @positions.truncate(kept)
  @words.truncate(kept)
}

// Says which of 64 neighboring words a column lists, and how many it lists before them.
type Page { listed: u64 = 0, listed_before: u32 = 0 }

// A dense column lists every word, and has no pages. A sparse one, such as a small material lot's,
// finds its words through pages, so that thousands of lots don't each take a bit for every part.
pub type Column { pub readonly parts: Selection, pages: List<Page> }

// Sets that are intersected have to be drawn from the same parts, which are `0..part_count`.
pub fn Column.new(take parts: Selection, part_count: Size) -> Column {
  word_count = part_count.ceil_div(word_bits)
  if parts.words.size * max_padding >= word_count {
    dense_column(parts, word_count)
  } else {
    sparse_column(parts, word_count)
  }
}

// Returns the column of all the parts but some.
pub fn Column.without(left_out: Selection, part_count: Size) -> Column {
  var column = dense_column(left_out, part_count.ceil_div(word_bits))
  for edit word in column.parts.words { word = ~word }
  if part_count % word_bits != 0 {
    column.parts.words[part_count / word_bits] &= (u64(1) << (part_count % word_bits)) - 1
  }

  column
}

fn dense_column(parts: Selection, word_count: Size) -> Column {
  var words = List.filled(word_count, u64(0))
  for i, position in parts.positions { words[position] = parts.words[i] }
  positions = List.filled_by(word_count, position => u32(position))
  Column { parts: Selection { positions, words }, pages: [] }
}

fn sparse_column(take parts: Selection, word_count: Size) -> Column {
  var pages = List.filled(word_count.ceil_div(page_words), Page {})
  for i, position in parts.positions {
    edit page = pages[position / page_words]
    if page.listed == 0 { page.listed_before = u32(i) }
    page.listed |= u64(1) << (position % page_words)
  }

  Column { parts, pages }
}

inline fn Column.is_dense(self) -> Bool { @pages.is_empty() }

pub inline fn Column.word_at(self, position: u32) -> u64 {
  if @is_dense() { return @parts.words[position] }

  page = @pages[position / page_words]
  bit = u64(1) << (position % page_words)
  if page.listed & bit == 0 { return 0 }
  @parts.words[page.listed_before + (page.listed & (bit - 1)).count_ones()]
}

// Deals parts out in order, each to one of several columns. `words` has each column's bits for the
// latest parts, and `started` lists the columns that have any.
pub type Dealer {
  selections: List<Selection>,
  words: List<u64>,
  started: [u32; word_bits] = [0; word_bits],
  started_count: Size = 0,
  part_count: Size = 0,
}

pub fn Dealer.new(column_count: Size) -> Dealer {
  Dealer { selections: List.filled(column_count, Selection()), words: List.filled(column_count, 0) }
}

pub inline fn Dealer.deal(edit self, column: u32) {
  @started[@started_count] = column
  @started_count += Int(@words[column] == 0)
  @words[column] |= u64(1) << (@part_count % word_bits)
  @part_count += 1
  if @part_count % word_bits == 0 { @end_words() }
}

fn Dealer.end_words(edit self) {
  for column in @started[..replace(edit @started_count, 0)] {
    @selections[column].positions.push(u32((@part_count - 1) / word_bits))
    @selections[column].words.push(replace(edit @words[column], 0))
  }
}

pub fn Dealer.finish(take self) -> List<Column> {
  @end_words()
  var columns = List<Column>()
  for selection in take @selections { columns.push(Column(selection, @part_count)) }
  columns
}
