// Reads a chunk's rows quickly, a batch at a time and column by column.
//
// It gives up on a chunk that has a mistake or a cell of several lines, and leaves those to the CSV
// library. No byte goes unchecked: a cell is either checked here, or is the same as one that was,
// or has only ordinary characters.
part proofs/scanner

import masks
import ./block { Block, Builder, Coder, Shortlist, all_follow, outcome_code, rows_with }
import ./cells { Cache, Cutter, RowStarts, Stop, Suspects, find_lines }
import ./keys { Known, cell_at, is_known }
import ./lines { Lines }
import ./planes { Batch, batch_size }
import ./sheet { Header }
import ./short_cells { ShortCache }
import ./vocabulary { Vocabulary, is_blank }

// Text is loaded a piece at a time, which is small enough to stay in the processor's cache.
pub const default_piece_size = 1 << 18

const margin = 128  // Vector code loads past the end of the text.
const max_chunk_size = 1 << 30

// Reads a chunk of `size` bytes of whole rows, or returns none. `load` fills a buffer with the
// bytes at an offset in the chunk.
pub inline fn scan<E>(
  header: Header,
  shortlists: [Shortlist],
  size: Size,
  piece_size: Size,
  load: fn(Size, edit [u8]) fails E,
) -> Block? {
  if size > max_chunk_size { return none }

  var scanner = Scanner(header, shortlists)
  var buffer = List.filled(min(piece_size, size) + margin, u8(0)), held = 0, loaded = 0
  while loaded < size {
    if held == buffer.size - margin { buffer.grow_by(min(held, size - loaded), 0) }
    count = min(buffer.size - margin - held, size - loaded)
    load(loaded, edit buffer[held..held + count])
    (held, loaded) = (held + count, loaded + count)

    used = try scanner.read_piece(edit buffer, held, loaded == size)
    if loaded == size { break }
    buffer.copy_items(used, 0, held - used)
    held -= used
  }

  scanner.finish()
}

type Role = result | attribute(Size) | ignored

// One cell of every row. A crowded or ignored one is only skipped, and doesn't use the cache.
type Field { role: Role, cache: AnyCache, cutter: Cutter, starts: Batch = [0; batch_size] }
  claim match @cache {
    :short(cache) => cache.is_sound() and cache.terminator == @cutter.terminator
    :general(cache) => cache.cutter.terminator == @cutter.terminator
  }

type AnyCache = short(ShortCache) | general(Cache)

fn Field.remember(edit self, written: [u8], code: u32) {
  claim @follows(old self) and @starts == old @starts
  claim every one in @known() {
    one == Known { written, code } or (old self).known().has(one)
  }

  if edit @cache is :short(short) {
    if short.remember(written, code) { return }
    @cache = :general(Cache(@cutter.terminator))
  }

  if edit @cache is :general(general) { general.remember(written, code) }
}

inline fn Field.read(
  self,
  text: [u8],
  edit cursors: Batch,
  edit codes: Batch,
  first: Size,
) -> Stop {
  proved require first % @group_size() == 0 and first < batch_size
  claim result.is_tidy(first, @group_size(), (old cursors, cursors), (old codes, codes))
  claim every row in 0..batch_size {
    if result.has_read(first, row) {
      is_known(@known(), @cutter.terminator, text, (old cursors)[row], cursors[row], codes[row])
    }
  }

  match @cache {
    :short(cache) => cache.read(text, edit cursors, edit codes, first)
    :general(cache) => cache.read(text, edit cursors, edit codes, first)
  }
}

type Scanner {
  header: read Header,
  builder: Builder,
  fields: List<Field>,
  suspects: Suspects,
  choice_starts: List<Batch>,  // where each row's cell begins, for each of the header's choices
  cell: Text = "",             // the last one that was read with plain code
  line_endings: Size = 0,
}
  claim @suspects.include(@header.vocabulary.missing)
  // No cache that's in use has a wrong code.
  claim every field in @fields { field.is_reliable(@header.vocabulary, @builder.coders) }

// Whether the cell from `start` to the terminator before `next` has the right code in this row.
spec fn Scanner.has_read(self, position: Int, row: Int, text: [u8], start: Int, next: Int) -> Bool {
  0 <= position < @fields.size
    and 0 <= start < next <= text.size
    and text[next - 1] == @fields[position].cutter.terminator
    and is_code_for(
      text[start..next - 1],
      @code_at(position, row),
      @fields[position].role,
      @header.vocabulary,
      @builder.coders,
    )
}

spec fn Scanner.code_at(self, position: Int, row: Int) -> u32? {
  match (try @fields.get(position)).role {
    :result => @builder.outcomes.get(row)
    :attribute(attribute) => (try @builder.coders.get(attribute)).batch.get(row)
    :ignored => 0
  }
}

// Whether this is the code for what the vocabulary's plain functions make of a cell.
spec fn is_code_for(
  written: [u8],
  code: u32?,
  role: Role,
  vocabulary: Vocabulary,
  coders: [Coder],
) -> Bool {
  opaque
  given = code else return false
  cell = content(written).utf8() else return false
  if cell.size > Size.max_items() { return false }
  match role {
    :result => vocabulary.outcome(cell) returns outcome and given == outcome_code(outcome)
    :attribute(attribute) => attribute < coders.size
      and vocabulary.value(cell) returns _
      and coders[attribute].gives(vocabulary.value(cell), given)
    :ignored => true
  }
}

fn Scanner.new(header: Header, shortlists: [Shortlist]) -> Scanner {
  var fields = List.filled_by(header.cell_count, cell => {
    terminator = if cell == header.cell_count - 1 { u8('\n') } else { u8(header.separator) }
    Field { role: :ignored, cache: :short(ShortCache(terminator)), cutter: Cutter(terminator) }
  })

  fields[header.result_cell].role = :result
  for attribute, heading in header.headings { fields[heading.cell].role = :attribute(attribute) }
  suspects = Suspects(u8(header.separator), header.vocabulary.missing)
  choice_starts = List<Batch>.filled(header.choices.size, [0; batch_size])
  Scanner { header, builder: Builder(shortlists), fields, suspects, choice_starts }
}

fn Scanner.finish(take self) -> Block { @builder.finish(Lines { endings: @line_endings }) }

// Reads the whole batches in `buffer[..size]`, or all its rows if it's the last piece. Returns how
// many bytes that took.
fn Scanner.read_piece(edit self, edit buffer: [u8], size: Size, is_last: Bool) -> Size? {
  var end = size
  if is_last and buffer[end - 1] != '\n' {
    if buffer[end - 1] == '\r' { return none }
    buffer[end] = '\n'
    end += 1
  }

  buffer[end..end + 64].fill(0)
  var starts: RowStarts = [0; batch_size + cells.spare_starts], used: Size = 0
  loop {
    line_count = find_lines(buffer, used, end, edit starts)
    if line_count == 0 or (line_count < batch_size and not is_last) { return used }

    used = starts[line_count]
    @line_endings += line_count - Int(used > size)  // The last one may have been added above.
    if not @read_batch(buffer, starts[..line_count + 1]) { return none }
  }
}

// `starts` has the start of each line, and the end of the last.
fn Scanner.read_batch(edit self, text: [u8], starts: [u32]) -> Bool {
  var row_starts = [u32(0); batch_size]
  row_count = skip_blank_lines(text, starts, edit row_starts)
  if row_count == 0 { return true }

  // Spare lanes repeat the first row.
  first_row = row_starts[0]
  row_starts[row_count..].fill(first_row)
  if not @read_columns(text, row_starts) { return false }

  @skip_unchosen_rows(text)
  @leave_out_blank_rows(text, row_starts)
  @note_crowded_failures(text, row_count)

  spec coders = @builder.coders
  @builder.end_batch(row_count)
  proof stays_reliable(@fields, @header.vocabulary, coders, @builder.coders)
  true
}

// Gives each row its codes and its outcome. Returns false if a cell can't be read.
fn Scanner.read_columns(edit self, text: [u8], row_starts: Batch) -> Bool {
  var cursors = row_starts
  for position in 0..@fields.size {
    if @header.choices.find_where(choice => choice.cell == position) is some(i) {
      @choice_starts[i] = cursors
    }

    if not @read_column(text, position, edit cursors) { return false }
  }

  true
}

// It goes by the cells themselves, since a crowded or ignored column has no codes for its values.
fn Scanner.skip_unchosen_rows(edit self, text: [u8]) {
  for i, choice in @header.choices {
    for row, edit outcome in @builder.outcomes {
      if outcome == block.not_chosen { continue }
      _ = read_cell(text, @choice_starts[i][row], u8(@header.separator), edit @cell)
        else panic("the row is valid")
      if not choice.matches(@cell, @header.vocabulary) { outcome = block.not_chosen }
    }
  }
}

// A blank row has no outcome, whatever a blank in the column of results means, and isn't skipped.
fn Scanner.leave_out_blank_rows(edit self, text: [u8], row_starts: Batch) {
  if @header.choices.is_empty() and not @header.vocabulary.has_blank_result() { return }

  for row in @builder.rows_without_values() {
    if is_blank_row(text, row_starts[row], u8(@header.separator), edit @cell) {
      @builder.outcomes[row] = block.no_result
    }
  }
}

// A crowded attribute's cells were only skipped, so those of the failed parts are read now.
fn Scanner.note_crowded_failures(edit self, text: [u8], row_count: Size) {
  for field in @fields {
    :attribute(attribute) = field.role else continue
    edit coder = @builder.coders[attribute]
    if not coder.is_crowded { continue }
    for row in rows_with(@builder.outcomes, block.failed) {
      if row >= row_count { break }
      _ = read_cell(text, field.starts[row], u8(@header.separator), edit @cell)
      coder.note_failure(@header.vocabulary.value(@cell))
    }
  }
}

// Puts a cursor at the start of each line that isn't blank, and returns how many there are.
simd fn skip_blank_lines(text: [u8], starts: [u32], edit cursors: Batch) -> Size {
  line_count = starts.size - 1
  var shortest = Int.max_value()
  for line in 0..line_count {
    shortest = min(shortest, Int(starts[line + 1]) - Int(starts[line]))
  }

  if shortest > "\r\n".size {
    cursors[..line_count].copy_from(starts[..line_count])
    return line_count
  }

  var row_count = 0
  for start in starts[..line_count] {
    if text[start] == '\n' or text[start..].starts_with("\r\n") { continue }
    cursors[row_count] = start
    row_count += 1
  }

  row_count
}

// Whether every cell is blank, in a row that has already been read.
inline fn is_blank_row(text: [u8], start: Size, separator: u8, edit cell: Text) -> Bool {
  var at = start
  loop {
    // This settles most rows without copying a cell.
    while text[at] == separator { at += 1 }
    if '"' < text[at] < 128 { return false }

    end = read_cell(text, at, separator, edit cell) else panic("the row is valid")
    if not is_blank(cell) { return false }
    if text[end] == '\n' { return true }
    at = end + 1
  }
}

// Reads one cell of each row, and moves the cursors past them.
fn Scanner.read_column(edit self, text: [u8], position: Size, edit cursors: Batch) -> Bool {
  // Each cell gets the code of its value or its outcome, whichever code reads it.
  claim if result {
    every row in 0..batch_size {
      @has_read(position, row, text, (old cursors)[row], cursors[row])
    }
  }

  if is_skipped(@fields[position].role, @builder.coders) { @fields[position].starts = cursors }
  var next: Size = 0
  while next < batch_size {
    invariant every row in 0..batch_size {
      if row < next {
        @has_read(position, row, text, (old cursors)[row], cursors[row])
      } else {
        cursors[row] == (old cursors)[row]
      }
    }

    spec earlier = self
    stop = @read_ordinary_cells(text, position, edit cursors, next)
    proof stays_read(earlier, self, position, text)
    var unread = u64(stop.unread)
    while unread != 0 {
      invariant @can_resume_at(position, stop.next)
      invariant every k in 0..64 { stop.row + k < stop.next or not has_bit(unread, k) }
      invariant every row in 0..batch_size {
        if row < stop.next and not has_bit(unread, row - stop.row) {
          @has_read(position, row, text, (old cursors)[row], cursors[row])
        } else {
          cursors[row] == (old cursors)[row]
        }
      }

      row = stop.row + masks.first_set_bit(unread)
      unread = masks.clear_first_set_bit(unread)
      spec before = self
      cursors[row] = @read_any_cell(text, position, row, cursors[row]) else return false
      proof stays_read(before, self, position, text)
    }

    next = stop.next
  }

  true
}

inline fn is_skipped(role: Role, coders: [Coder]) -> Bool {
  match role {
    :result => false
    :attribute(attribute) => coders[attribute].is_crowded
    :ignored => true
  }
}

// Reads a column with vector code, from a row on, until it meets a cell that it can't.
inline fn Scanner.read_ordinary_cells(
  edit self,
  text: [u8],
  position: Size,
  edit cursors: Batch,
  first: Size,
) -> Stop {
  proved require @can_resume_at(position, first) and first < batch_size
  claim @follows(old self) and @can_resume_at(position, result.next)
  claim result.is_tidy(first, 8, (old cursors, cursors), (old cursors, old cursors))
  claim every row in 0..first { @code_at(position, row) == (old self).code_at(position, row) }
  claim every row in 0..batch_size {
    if result.has_read(first, row) {
      @has_read(position, row, text, (old cursors)[row], cursors[row])
    }
  }

  role = @fields[position].role
  skips = is_skipped(role, @builder.coders)
  stop = match role {
    :result => @fields[position].read(text, edit cursors, edit @builder.outcomes, first)
    :attribute(attribute) if not skips =>
      @fields[position].read(text, edit cursors, edit @builder.coders[attribute].batch, first)
    :attribute(attribute) => @fields[position].cutter.skip(
      text,
      edit cursors,
      edit @builder.coders[attribute].batch,
      first,
      @suspects,
    )
    :ignored => {
      edit field = @fields[position]
      field.cutter.skip(text, edit cursors, edit field.starts, first, @suspects)
    }
  }

  proof stays_reliable(old @fields, @header.vocabulary, old @builder.coders, @builder.coders)
  prove every row in 0..batch_size {
    if stop.has_read(first, row) {
      @has_read(position, row, text, (old cursors)[row], cursors[row])
    }
  } by {
    spec cell = cell_at(text, (old cursors)[row], @fields[position].cutter.terminator)
    if skips {
      skipped_cell_has_value(cell, @suspects, role, @header.vocabulary, @builder.coders)
    }
  }

  stop
}

// Reads a cell with plain code, and returns where the next begins.
inline fn Scanner.read_any_cell(
  edit self,
  text: [u8],
  position: Size,
  row: Size,
  start: u32,
) -> u32? {
  claim @follows(old self)
  claim every other in 0..batch_size {
    other == row or @code_at(position, other) == (old self).code_at(position, other)
  }

  claim if result is some(next) { @has_read(position, row, text, start, next) }

  end = try read_cell(text, start, u8(@header.separator), edit @cell)
  if text[end] != @fields[position].cutter.terminator { return none }

  role = @fields[position].role
  code = match role {
    :result => {
      outcome = @header.vocabulary.outcome(@cell) catch _ { return none }
      @builder.outcomes[row] = outcome_code(outcome)
      outcome_code(outcome)
    }
    :attribute(attribute) => {
      edit coder = @builder.coders[attribute]
      coder.batch[row] = coder.code_of(@header.vocabulary.value(@cell))
      coder.batch[row]
    }
    :ignored => 0
  }

  proof stays_reliable(@fields, @header.vocabulary, old @builder.coders, @builder.coders)

  if is_skipped(role, @builder.coders) {
    _ = @fields[position].cutter.widen_for(end - start)
  } else {
    @fields[position].remember(text[start..end], code)
  }

  u32(end + 1)
}

// What a cell says, given its bytes up to the separator or the LF.
spec fn content(written: [u8]) -> [u8] {
  unquoted(if written.last() == '\r' { written[..written.size - 1] } else { written })
}

spec fn unquoted(cell: [u8]) -> [u8] {
  if cell.size >= 2 and cell[0] == '"' { unescaped(cell[1..cell.size - 1]) } else { cell }
}

spec fn unescaped(quoted: [u8]) -> [u8] {
  if quoted.size < 2 { return quoted }
  [quoted[0]] + unescaped(quoted[if quoted[0] == '"' { 2 } else { 1 }..])
}

// Puts the cell that begins at `start` in `cell`, without its quotes, and returns where the
// separator or the LF after it is. Returns none if it's invalid, or has a line ending inside.
fn read_cell(text: [u8], start: Size, separator: u8, edit cell: Text) -> Size? {
  claim if result is some(end) {
    start <= end < text.size and cell.bytes == content(text[start..end])
  }

  cell.clear()
  var at = start
  if text[at] == '"' {
    loop {
      invariant start <= at < text.size
      invariant every last in at + 1..text.size {
        unescaped(text[start + 1..last]) == cell.bytes + unescaped(text[at + 1..last])
      }

      end = run_end(text, at + 1, '"')
      if text[end] != '"' { return none }

      // Two quotes stand for one.
      is_escape = text[end + 1] == '"'
      cell.add(try text[at + 1..end + Int(is_escape)].utf8())
      prove every last in end + 2..text.size {
        not is_escape
          or unescaped(text[at + 1..last]) == text[at + 1..end + 1] + unescaped(text[end + 2..last])
      } by {
        passes_over(text[at + 1..last], end - at - 1)
      }

      proof passes_over(text[at + 1..end], end - at - 1)
      at = end + 1
      if not is_escape { break }
    }
  } else {
    at = run_end(text, start, separator)
    cell.add(try text[start..at].utf8())
  }

  if text[at] == '\r' and text[at + 1] == '\n' { return at + 1 }
  if text[at] == separator or text[at] == '\n' { at } else { none }
}

// Finds the next quote, line ending or `stop`.
inline fn run_end(text: [u8], start: Size, stop: u8) -> Size {
  claim start <= result < text.size
  claim every i in start..result { text[i] is not ('"' | '\r') }

  var at = start
  while text[at] != stop and text[at] is not ('"' | '\r' | '\n') { at += 1 }
  at
}
