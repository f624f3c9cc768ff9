// Sets of parts, packed 64 to a word. Part n is bit n % 64 of the word at position n / 64.
//
// A search intersects one small set with many others. So the small one, a Selection, lists just the
// words that it has parts in, and each of the others, a Column, finds any word in constant time.
part proofs/bits

import cpu/simd512
import ./planes { count_first }

const word_bits = 64
const page_words = 64

// A column keeps its empty words too, unless that would take over this many times as many words.
const max_padding = 8

// `words[i]` is the word at `positions[i]`. Positions rise, and a word that isn't listed is empty.
pub type Selection { positions: List<u32> = [], words: List<u64> = [] }
  claim @positions.size == @words.size
  claim every j in 0..@positions.size {
    every i in 0..j { @positions[i] < @positions[j] }
  }

pub spec fn Selection.has(self, part: Int) -> Bool {
  part >= 0 and any i, position in @positions {
    position == part / word_bits and has_bit(@words[i], part % word_bits)
  }
}

// How many parts pass a test, of all that a selection could have.
pub spec fn count_where(test: fn(Int) -> Bool) -> Int {
  opaque
  count_first(word_bits << 32, test)
}

pub fn Selection.new() -> Selection { Selection {} }

// Parts have to be added in rising order.
pub fn Selection.add(edit self, part: Size) {
  require @positions.is_empty() or @positions[@positions.size - 1] <= part / word_bits
  claim every other: Size { @has(other) == (other == part or (old self).has(other)) }

  (position, word) = (u32(part / word_bits), u64(1) << (part % word_bits))
  if @positions.last() == position {
    @words[@words.size - 1] |= word
  } else {
    @add_word(position, word)
  }
}

inline fn Selection.add_word(edit self, position: u32, word: u64) {
  require @positions.is_empty() or @positions[@positions.size - 1] < position
  claim every part: Size {
    @has(part) == ((old self).has(part) or is_in_word(part, position, word))
  }

  @positions.push(position)
  @words.push(word)
}

pub simd fn Selection.count(self) -> Size {
  claim result == count_where(part => @has(part))

  simd512.enable()
  var count = 0
  for word in @words { count += word.count_ones() }

  proof counts_all_words(self)
  count
}

pub fn Selection.word_count(self) -> Size { @words.size }

pub fn Selection.first(self) -> Size? {
  claim if result is some(part) { @has(part) }

  i = try @words.find_where(word => word != 0)
  Int(@positions[i]) * word_bits + @words[i].trailing_zeros()
}

// Returns the parts in rising order.
pub simd fn Selection.list(self) -> List<Size> {
  var parts = List<Size>()
  for i, position in @positions {
    var word = @words[i]
    while word != 0 {
      parts.push(Int(position) * word_bits + word.trailing_zeros())
      word &= word - 1
    }
  }

  parts
}

// Whether the test holds for each word that's listed, given its position.
pub inline fn Selection.all_words(self, test: fn(u32, u64) -> Bool) -> Bool {
  for i, position in @positions {
    if not test(position, @words[i]) { return false }
  }

  true
}

// Whether both list every word, so that vector instructions can run along them side by side.
inline fn Selection.lines_up_with(self, column: Column) -> Bool {
  claim if result { @positions == column.parts.positions } by { counts_up(@positions) }

  column.is_dense()
    and @words.size == column.parts.words.size
    and @positions.last() == column.parts.positions.last()
}

pub simd fn Selection.is_within(self, column: Column) -> Bool {
  claim result == every part: Size { not @has(part) or column.parts.has(part) }

  for i, position in @positions {
    word = column.word_at(position)
    if @words[i] & ~word != 0 {
      spec part = word_bits * position + (@words[i] & ~word).trailing_zeros()
      prove @has(part) and not column.parts.has(part)
      return false
    }
  }

  true
}

// Drops the parts that aren't in the column.
pub simd fn Selection.keep_shared(edit self, column: Column) {
  claim every part: Size {
    @has(part) == ((old self).has(part) and column.parts.has(part))
  }

  if @lines_up_with(column) {
    for i, edit word in @words { word &= column.parts.words[i] }
    prove every i, word in @words { is_shared(word, @positions[i], (old @words)[i], column) } by {
      intersects((old @words)[i], column.parts.words[i])
    }

    return
  }

  // An empty word is written and then overwritten, since a branch here would often be mispredicted.
  var kept = 0
  spec var sources: List<Int> = []
  for i in 0..@words.size {
    invariant 0 <= kept <= i
      and sources.size == kept
      and @words.size == old @words.size
      and @positions.size == @words.size

    invariant every j, source in sources {
      0 <= source < i
        and @positions[j] == (old @positions)[source]
        and is_shared(@words[j], @positions[j], (old @words)[source], column)
    }

    position = @positions[i]
    other = column.word_at(position)
    word = @words[i] & other
    @positions[kept] = position
    @words[kept] = word
    kept += Int(word != 0)
    spec sources = if word != 0 { sources + [i] } else { sources }
  }

  @positions.truncate(kept)
  @words.truncate(kept)
}

// Says which of 64 neighboring words a column lists, and how many it lists before them.
type Page { listed: u64 = 0, listed_before: u32 = 0 }

// A dense column lists every word, and has no pages. A sparse one, such as a small material lot's,
// finds its words through pages, so that thousands of lots don't each take a bit for every part.
pub type Column { pub readonly parts: Selection, pages: List<Page> }
  claim if @pages.is_empty() {
    every i, position in @parts.positions { position == i }
  }
  claim are_pages_of(@parts.positions, @pages)

// Sets that are intersected have to be drawn from the same parts, which are `0..part_count`.
pub fn Column.new(take parts: Selection, part_count: Size) -> Column {
  claim every part: Size { result.parts.has(part) == (old parts).has(part) }

  word_count = part_count.ceil_div(word_bits)
  if parts.words.size * max_padding >= word_count {
    dense_column(every_word(parts, word_count))
  } else {
    sparse_column(parts, word_count)
  }
}

// Returns the column of all the parts but some.
pub fn Column.without(left_out: Selection, part_count: Size) -> Column {
  claim every part: Size {
    result.parts.has(part) == (part < part_count and not left_out.has(part))
  }

  var words = every_word(left_out, part_count.ceil_div(word_bits))
  spec before = words
  for edit word in words { word = ~word }
  if part_count % word_bits != 0 {
    words[part_count / word_bits] &= (u64(1) << (part_count % word_bits)) - 1
  }

  prove every part in 0..words.size * word_bits {
    is_in_words(part, words) == (part < part_count and not is_in_words(part, before))
  } by {
    inverts_below(before[part / word_bits], part_count % word_bits)
  }

  dense_column(words)
}

fn every_word(parts: Selection, word_count: Size) -> List<u64> {
  claim result.size == word_count
    and every part: Size { is_in_words(part, result) == parts.has(part) }

  var words = List.filled(word_count, u64(0))
  for i, position in parts.positions { words[position] = parts.words[i] }

  words
}

fn dense_column(take words: List<u64>) -> Column {
  claim every part: Size { result.parts.has(part) == is_in_words(part, old words) }

  positions = List.filled_by(words.size, position => u32(position))
  Column { parts: Selection { positions, words }, pages: [] }
}

fn sparse_column(take parts: Selection, word_count: Size) -> Column {
  claim result.parts == old parts

  var pages = List.filled(word_count.ceil_div(page_words), Page {})
  for i, position in parts.positions {
    spec before = pages
    edit page = pages[position / page_words]
    if page.listed == 0 { page.listed_before = u32(i) }
    page.listed |= u64(1) << (position % page_words)
    proof lists_one_more(parts.positions[..i], position, before, pages)
  }

  Column { parts, pages }
}

// Drops the parts that are in the other column. A word that this empties is still listed.
pub fn Column.subtract(edit self, other: Column) {
  claim every part: Size {
    @parts.has(part) == ((old self).parts.has(part) and not other.parts.has(part))
  }

  for i, edit word in @parts.words { word &= ~other.word_at(@parts.positions[i]) }
}

inline fn Column.is_dense(self) -> Bool { @pages.is_empty() }

pub inline fn Column.word_at(self, position: u32) -> u64 {
  claim every b in 0..word_bits { has_bit(result, b) == @parts.has(word_bits * position + b) }

  if @is_dense() { return @parts.words[position] }

  page = @pages[position / page_words]
  bit = u64(1) << (position % page_words)
  prove is_paged(position, @parts.positions, page)
  if page.listed & bit == 0 { return 0 }
  @parts.words[page.listed_before + (page.listed & (bit - 1)).count_ones()]
}

// Deals parts out in order, each to one of several columns. `words` has each column's bits for the
// latest parts, and `started` lists the columns that have any.
pub type Dealer {
  selections: List<Selection>,
  words: List<u64>,
  started: [u32; word_bits] = [0; word_bits],
  started_count: Size = 0,
  part_count: Size = 0,
  pub readonly dealt: ProofOnly<List<u32>> = proof_only([]),  // each part's column
}
  claim @dealt.size == @part_count and @words.size == @selections.size
  claim @started_count <= @part_count % word_bits
  claim every column, word in @words {
    word == 0 or any i in 0..@started_count { @started[i] == column }
  }
  claim every column, selection in @selections {
    every part: Size {
      (@dealt.get(part) is some(own) and own == column)
        == (selection.has(part) or is_in_word(part, @part_count / word_bits, @words[column]))
    }
  }

pub fn Dealer.new(column_count: Size) -> Dealer {
  claim result.dealt.is_empty()

  Dealer { selections: List.filled(column_count, Selection()), words: List.filled(column_count, 0) }
}

pub inline fn Dealer.deal(edit self, column: u32) {
  claim @dealt == old @dealt + [column]

  @started[@started_count] = column
  @started_count += Int(@words[column] == 0)
  @words[column] |= u64(1) << (@part_count % word_bits)
  @part_count += 1
  @dealt = proof_only(@dealt + [column])
  if @part_count % word_bits == 0 {
    end_words(
      edit @selections,
      edit @words,
      @started[..@started_count],
      @part_count / word_bits - 1,
    )
    @started_count = 0
  }
}

// Moves the started columns' words into their selections.
fn end_words(edit selections: [Selection], edit words: [u64], started: [u32], position: Size) {
  proved require words.size == selections.size
  proved require every column, word in words {
    word == 0 or any own in started { own == column }
  }

  claim every word in words { word == 0 }
  claim every column, selection in selections {
    every part: Size {
      selection.has(part)
        == ((old selections)[column].has(part) or is_in_word(part, position, (old words)[column]))
    }
  }

  for column in started {
    invariant every other, selection in selections {
      (words[other] == 0 or words[other] == (old words)[other]) and every part: Size {
        (selection.has(part) or is_in_word(part, position, words[other]))
          == ((old selections)[other].has(part) or is_in_word(part, position, (old words)[other]))
      }
    }

    selections[column].add_word(u32(position), replace(edit words[column], 0))
  }
}

pub fn Dealer.finish(take self) -> List<Column> {
  // A column has the parts that were dealt to it, and no others.
  claim every number, column in result {
    every part: Size {
      column.parts.has(part) == ((old @dealt).get(part) is some(own) and own == number)
    }
  }

  Dealer { selections, words, started, started_count, part_count, .. } = take self
  var ended = selections, emptied = words
  end_words(edit ended, edit emptied, started[..started_count], part_count / word_bits)
  var columns = List<Column>()
  for selection in take ended { columns.push(Column(selection, part_count)) }

  columns
}
