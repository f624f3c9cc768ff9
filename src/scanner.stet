// Reads a chunk's rows quickly, a batch at a time and column by column.
//
// It gives up on a chunk that has a mistake or a cell of several lines, and leaves those to the CSV
// library. No byte goes unchecked: a cell is either checked here, or is the same as one that was,
// or has only ordinary characters.
import masks
import ./block { Block, Builder, Shortlist, outcome_code, rows_with }
import ./cells { Cache, Cutter, RowStarts, Suspects, find_lines }
import ./planes { Batch, batch_size }
import ./sheet { Header }
import ./short_cells { ShortCache }

// Text is loaded a piece at a time, which is small enough to stay in the processor's cache.
pub const default_piece_size = 1 << 18

const margin = 128  // Vector code loads past the end of the text.
const max_chunk_size = 1 << 30

// Reads a chunk of `size` bytes of whole rows, or returns none. `load` fills a buffer with the
// bytes at an offset in the chunk.
pub inline fn scan<E>(
  header: Header,
  shortlists: [Shortlist],
  size: Size,
  piece_size: Size,
  load: fn(Size, edit [u8]) fails E,
) -> Block? {
  if size > max_chunk_size { return none }

  var scanner = Scanner(header, shortlists)
  var buffer = List.filled(min(piece_size, size) + margin, u8(0)), held = 0, loaded = 0
  while loaded < size {
    if held == buffer.size - margin { buffer.grow_by(min(held, size - loaded), 0) }
    count = min(buffer.size - margin - held, size - loaded)
    load(loaded, edit buffer[held..held + count])
    (held, loaded) = (held + count, loaded + count)

    used = try scanner.read_piece(edit buffer, held, loaded == size)
    if loaded == size { break }
    buffer.copy_items(used, 0, held - used)
    held -= used
  }

  scanner.finish()
}

type Role = result | attribute(Size) | ignored

// One cell of every row. A crowded or ignored one is only skipped, and doesn't use the cache.
type Field { role: Role, cache: AnyCache, cutter: Cutter, starts: Batch = [0; batch_size] }
  claim match @cache {
    :short(cache) => cache.is_sound() and cache.terminator == @cutter.terminator
    :general(cache) => cache.cutter.terminator == @cutter.terminator
  }

type AnyCache = short(ShortCache) | general(Cache)

fn Field.remember(edit self, written: [u8], code: u32) {
  claim old @cache is :short(_) or @cache is :general(_)

  if edit @cache is :short(short) {
    if short.remember(written, code) { return }
    @cache = :general(Cache(@cutter.terminator))
  }

  if edit @cache is :general(general) { general.remember(written, code) }
}

type Scanner {
  header: read Header,
  builder: Builder,
  fields: List<Field>,
  suspects: Suspects,
  cell: Text = "",  // the last one that was read with plain code
}

fn Scanner.new(header: Header, shortlists: [Shortlist]) -> Scanner {
  var fields = List.filled_by(header.cell_count, cell => {
    terminator = if cell == header.cell_count - 1 { u8('\n') } else { u8(header.separator) }
    Field { role: :ignored, cache: :short(ShortCache(terminator)), cutter: Cutter(terminator) }
  })

  fields[header.result_cell].role = :result
  for attribute, heading in header.headings { fields[heading.cell].role = :attribute(attribute) }
  suspects = Suspects(u8(header.separator), header.vocabulary.missing)
  Scanner { header, builder: Builder(shortlists), fields, suspects }
}

fn Scanner.finish(take self) -> Block { @builder.finish() }

// Reads the whole batches in `buffer[..size]`, or all its rows if it's the last piece. Returns how
// many bytes that took.
fn Scanner.read_piece(edit self, edit buffer: [u8], size: Size, is_last: Bool) -> Size? {
  var end = size
  if is_last and buffer[end - 1] != '\n' {
    if buffer[end - 1] == '\r' { return none }
    buffer[end] = '\n'
    end += 1
  }

  buffer[end..end + 64].fill(0)
  var starts: RowStarts = [0; batch_size + cells.spare_starts], used: Size = 0
  loop {
    line_count = find_lines(buffer, used, end, edit starts)
    if line_count == 0 or (line_count < batch_size and not is_last) { return used }

    used = starts[line_count]
    if not @read_batch(buffer, starts[..line_count + 1]) { return none }
  }
}

// `starts` has the start of each line, and the end of the last.
fn Scanner.read_batch(edit self, text: [u8], starts: [u32]) -> Bool {
  var cursors = [u32(0); batch_size]
  row_count = skip_blank_lines(text, starts, edit cursors)
  if row_count == 0 { return true }

  // Spare lanes repeat the first row.
  first_row = cursors[0]
  cursors[row_count..].fill(first_row)
  for field in 0..@fields.size {
    if not @read_column(text, field, edit cursors) { return false }
  }

  for field in @fields {
    :attribute(attribute) = field.role else continue
    edit coder = @builder.coders[attribute]
    if not coder.is_crowded { continue }
    for row in rows_with(@builder.outcomes, block.failed) {
      if row >= row_count { break }
      _ = read_cell(text, field.starts[row], u8(@header.separator), edit @cell)
      coder.note_failure(@header.vocabulary.value(@cell))
    }
  }

  @builder.end_batch(row_count)
  true
}

// Puts a cursor at the start of each line that isn't blank, and returns how many there are.
simd fn skip_blank_lines(text: [u8], starts: [u32], edit cursors: Batch) -> Size {
  line_count = starts.size - 1
  var shortest = Int.max_value()
  for line in 0..line_count {
    shortest = min(shortest, Int(starts[line + 1]) - Int(starts[line]))
  }

  if shortest > "\r\n".size {
    cursors[..line_count].copy_from(starts[..line_count])
    return line_count
  }

  var row_count = 0
  for start in starts[..line_count] {
    if text[start] == '\n' or text[start..].starts_with("\r\n") { continue }
    cursors[row_count] = start
    row_count += 1
  }

  row_count
}

// Reads one cell of each row, and moves the cursors past them.
fn Scanner.read_column(edit self, text: [u8], position: Size, edit cursors: Batch) -> Bool {
  edit field = @fields[position]
  is_skipped = match field.role {
    :result => false
    :attribute(attribute) => @builder.coders[attribute].is_crowded
    :ignored => true
  }

  if is_skipped { field.starts = cursors }
  var next = 0
  while next < batch_size {
    invariant next % 8 == 0
    invariant is_skipped or @fields[position].cache is :general(_) or next % 16 == 0

    edit codes = match field.role {
      :result => @builder.outcomes
      :attribute(attribute) => @builder.coders[attribute].batch
      :ignored => field.starts
    }

    stop = match field.cache {
      _ if is_skipped => field.cutter.skip(text, edit cursors, edit codes, next, @suspects)
      :short(cache) => cache.read(text, edit cursors, edit codes, next)
      :general(cache) => cache.read(text, edit cursors, edit codes, next)
    }

    var unread = u64(stop.unread)
    while unread != 0 {
      row = stop.row + masks.first_set_bit(unread)
      unread = masks.clear_first_set_bit(unread)
      start = cursors[row]
      end = read_cell(text, start, u8(@header.separator), edit @cell) else return false
      if text[end] != field.cutter.terminator { return false }

      cursors[row] = u32(end + 1)
      code = match field.role {
        :result => {
          outcome = @header.vocabulary.outcome(@cell) catch _ { return false }
          @builder.outcomes[row] = outcome_code(outcome)
          outcome_code(outcome)
        }
        :attribute(attribute) => {
          edit coder = @builder.coders[attribute]
          coder.batch[row] = coder.code_of(@header.vocabulary.value(@cell))
          coder.batch[row]
        }
        :ignored => 0
      }

      if is_skipped {
        _ = field.cutter.widen_for(end - start)
      } else {
        field.remember(text[start..end], code)
      }
    }

    next = stop.next
  }

  true
}

// Puts the cell that begins at `start` in `cell`, without its quotes, and returns where the
// separator or the LF after it is. Returns none if it's invalid, or has a line ending inside.
fn read_cell(text: [u8], start: Size, separator: u8, edit cell: Text) -> Size? {
  cell.clear()
  var at = start
  if text[at] == '"' {
    loop {
      end = run_end(text, at + 1, '"')
      if text[end] != '"' { return none }

      // Two quotes stand for one.
      is_escape = text[end + 1] == '"'
      cell.add(try text[at + 1..end + Int(is_escape)].utf8())
      at = end + 1
      if not is_escape { break }
    }
  } else {
    at = run_end(text, start, separator)
    cell.add(try text[start..at].utf8())
  }

  if text[at] == '\r' and text[at + 1] == '\n' { return at + 1 }
  if text[at] == separator or text[at] == '\n' { at } else { none }
}

// Finds the next quote, line ending or `stop`.
inline fn run_end(text: [u8], start: Size, stop: u8) -> Size {
  var at = start
  while text[at] != stop and text[at] is not ('"' | '\r' | '\n') { at += 1 }
  at
}
