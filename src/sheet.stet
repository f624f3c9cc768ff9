// The CSV file of inspected parts. It's divided into chunks of whole rows, which can be read side
// by side. A row is only lent to its visitor, and none is kept.
import csv
import unicode
import csv/split
import ./vocabulary { Outcome, Vocabulary }

const default_chunk_size = 5 << 20
const line_endings = ascii_set("\r\n")

// How to read a file. Every column with a name is an attribute, such as the machine or the shift,
// unless it's the result or is ignored.
pub data Layout {
  result: Text = "result",
  ignored: List<Text> = [],
  vocabulary: Vocabulary = Vocabulary {},
}

pub type Problem =
  | no_header
  | no_such_column(Text)
  | no_attributes
  | bad_row(line: Size, kind: csv.ErrorKind)
  | unknown_result(line: Size, word: Text)

pub fn Problem.message(self) -> Text {
  match self {
    :no_header => "the input is empty"
    :no_such_column(name) => "no column is named \"{name}\""
    :no_attributes => "there are no columns of circumstances to search"
    :bad_row(line, kind) => "line {line}: {kind.message()}"
    :unknown_result(line, word) =>
      "line {line}: unknown result \"{word}\" (name it with --pass, --fail or --missing)"
  }
}

// An attribute's name, and which cell of each row holds it.
pub data Heading { name: Text, cell: Size }

pub type Sheet {
  pub readonly headings: List<Heading>,
  pub readonly vocabulary: Vocabulary,
  pub readonly separator: csv.Separator,
  pub readonly cell_count: Size,
  pub readonly result_cell: Size,
  text: Str,
  chunk_bounds: List<Size>,  // where each chunk starts, and the last one ends
}

// Reads the header. The other rows aren't checked until they're visited.
pub fn Sheet.open(text: Str, layout: Layout, chunk_size: Size = default_chunk_size) -> Sheet {
  require chunk_size > 0
  from text

  separator = csv.guess_separator(text)
  names = column_names(text, separator) catch e { fail Problem.bad_row(e.line, e.kind) }
  if names.is_empty() { fail Problem.no_header }

  result_cell = find_column(names, layout.result)
  ignored = layout.ignored.map(name => find_column(names, name))
  var headings = List<Heading>()
  for cell, name in names {
    if cell == result_cell or ignored.has(cell) or name.is_empty() { continue }
    headings.push(Heading { name, cell })
  }

  if headings.is_empty() { fail Problem.no_attributes }
  Sheet {
    headings,
    vocabulary: layout.vocabulary,
    text,
    separator,
    cell_count: names.size,
    result_cell,
    chunk_bounds: chunk_bounds(text, chunk_size),
  }
}

fn column_names(text: Str, separator: csv.Separator) -> List<Text> {
  var reader = csv.named_reader(text, separator)
  reader.rename_columns(name => unicode.trim(name))
  reader.names
}

fn find_column(names: [Text], wanted: Str) -> Size {
  names.find_where(name => name == wanted)
    else names.find_where(name => name.equals_no_case_ascii(wanted))
    else fail Problem.no_such_column(wanted)
}

// Returns where the rows after a valid header begin. Blank lines may come before it.
fn header_end(text: Str) -> Size {
  var at = text.size - text.trim_prefix("\u{feff}").trim_start_chars(line_endings).size
  var is_quoted = false
  for byte in text.bytes[at..] {
    at += 1
    if byte == '"' { is_quoted = not is_quoted }
    if byte == '\n' and not is_quoted { break }
  }

  at
}

fn chunk_bounds(text: Str, chunk_size: Size) -> List<Size> {
  start = header_end(text)
  var bounds: List<Size> = [start]
  for end in split.split_offsets(text.bytes[start..], chunk_size) { bounds.push(start + end) }
  bounds.push(text.size)
  bounds.dedup()
  bounds
}

pub fn Sheet.chunk_count(self) -> Size { @chunk_bounds.size - 1 }

pub fn Sheet.chunk(self, chunk: Size) -> Str {
  @text[@chunk_bounds[chunk]..@chunk_bounds[chunk + 1]]
}

// Visits each row of a chunk in order, with its outcome if it has one.
pub inline fn Sheet.each_row(self, chunk: Size, visit: fn(Outcome?, [Text])) {
  // A chunk begins with the line ending before it, which the reader skips as a blank line.
  // Otherwise it would drop a byte-order mark there, and a cell would depend on where chunks begin.
  start = @chunk_bounds[chunk] - 1
  var reader = csv.reader(@text[start..@chunk_bounds[chunk + 1]], @separator)
  loop {
    has_row = reader.next() catch e { fail Problem.bad_row(@lines_before(start) + e.line, e.kind) }
    if not has_row { return }
    if reader.row.size != @cell_count {
      fail Problem.bad_row(@lines_before(start) + reader.line, :wrong_cell_count)
    }

    outcome = @vocabulary.outcome(reader.row[@result_cell]) catch e {
      fail Problem.unknown_result(@lines_before(start) + reader.line, e.word)
    }

    visit(outcome, reader.row)
  }
}

fn Sheet.lines_before(self, offset: Size) -> Size { @text[..offset].count("\n") }
