// The CSV file of inspected parts. It's divided into chunks of whole rows, which can be read side
// by side. A row is only lent to its visitor, and none is kept.
import csv
import unicode
import csv/split
import ./lines { Lines }
import ./vocabulary { Outcome, Vocabulary, Word, is_blank }

const min_chunk_rows = 4096
const max_chunk_rows = 64_000
const min_chunk_count = 16
const sample_size = 1 << 16
const max_chunk_size = 1 << 24
const rows_to_be_sure = 32  // The separator is guessed from the first 20.
const separators: List<csv.Separator> = [',', ';', '\t', '|']
const line_endings = ascii_set("\r\n")

// A part is only chosen if it has this value in this column.
pub data Wanted { column: Word, value: Word }

// How to read a file. Every column with a name is an attribute, such as the machine or the shift,
// unless it's the result or is ignored.
pub data Layout {
  result: Word = "result",
  ignored: List<Word> = [],
  only: List<Wanted> = [],
  vocabulary: Vocabulary = Vocabulary {},
}

pub type Problem =
  | no_header
  | no_such_column(Text)
  | no_attributes
  | chosen_twice(Text)
  | chosen_by_result(Text)
  | bad_row(line: Size, kind: csv.ErrorKind)
  | unknown_result(line: Size, word: Text)

pub fn Problem.message(self) -> Text {
  match self {
    :no_header => "the input is empty"
    :no_such_column(name) => "no column is named \"{name}\""
    :no_attributes => "there are no columns of circumstances to search"
    :chosen_twice(name) => "--only can't be given the column \"{name}\" twice"
    :chosen_by_result(name) => "--only can't be given \"{name}\", which is the column of results"
    :bad_row(line, kind) => "line {line}: {kind.message()}"
    :unknown_result(line, word) =>
      "line {line}: unknown result \"{word}\" (name it with --pass or --fail, or with both"
        + " --missing and --not-missing to leave those parts out)"
  }
}

// An attribute's name, and which cell of each row holds it.
pub data Heading { name: Text, cell: Size }

// What's wanted of a column, once it has been found. It needn't be an attribute.
pub data Choice { name: Text, cell: Size, value: Text }

pub type Header {
  pub readonly headings: List<Heading>,
  pub readonly choices: List<Choice>,  // in the order of their columns
  pub readonly vocabulary: Vocabulary,
  pub readonly separator: csv.Separator,
  pub readonly cell_count: Size,
  pub readonly result_cell: Size,
  pub readonly size: Size,  // where the rows begin
  pub readonly lines: Lines,
}

fn Header.read(text: Str, layout: Layout) -> Header {
  separator = choose_separator(text, layout.result)
  names = column_names(text, separator)
  result_cell = find_column(names, layout.result)
  ignored = layout.ignored.map(name => find_column(names, name))
  choices = find_choices(names, result_cell, layout.only)
  var headings = List<Heading>()
  for cell, name in names {
    if cell == result_cell or ignored.has(cell) or name.is_empty() { continue }
    headings.push(Heading { name, cell })
  }

  if headings.is_empty() { fail Problem.no_attributes }
  Header {
    headings,
    choices,
    vocabulary: layout.vocabulary,
    separator,
    cell_count: names.size,
    result_cell,
    size: first_row_end(text),
    lines: first_row_lines(text),
  }
}

fn first_row_lines(text: Str) -> Lines {
  (start, end) = (first_row_start(text), first_row_end(text))
  var lines = Lines { endings: text[..end].count("\n") }
  lines.add_row(text[..start].count("\n") + 1, text[start..end].trim_suffix("\n").count("\n"))
  lines
}

// Reads the header from a file's first lines. Returns none if there's a mistake in it, or if there
// are too few rows to be sure of the separator that the whole file would be given.
pub fn Header.of_head(lines: Str, layout: Layout) -> Header? {
  header = Header.read(lines, layout) catch _ { return none }
  rows = rows_to_guess_from(lines).join("")
  var reader = csv.reader(rows, header.separator)
  for _ in 0..rows_to_be_sure {
    has_row = reader.next() catch _ { false }
    if not has_row { return none }
  }

  header
}

pub type Sheet {
  pub readonly header: Header,
  text: Str,
  chunk_bounds: List<Size>,  // where each chunk starts, and the last one ends
}

// Reads the header. The other rows aren't checked until they're visited.
pub fn Sheet.open(text: Str, layout: Layout, chunk_size: Size? = none) -> Sheet {
  from text

  header = Header.read(text, layout)
  target_size = chunk_size else chunk_size_for(text, text.size)
  var chunk_bounds: List<Size> = [header.size]
  for end in split.split_offsets(text.bytes[header.size..], target_size) {
    chunk_bounds.push(header.size + end)
  }

  chunk_bounds.push(text.size)
  chunk_bounds.dedup()
  Sheet { header, text, chunk_bounds }
}

// `text` is some rows of a file, after the line ending that comes before them.
pub fn Sheet.of_chunk(header: Header, text: Str) -> Sheet {
  from text

  Sheet { header, text, chunk_bounds: [1, text.size] }
}

// A chunk's bit columns should fill several vectors and still fit the processor's cache, and each
// core should get several chunks.
pub fn chunk_size_for(first_lines: Str, file_size: Size) -> Size {
  sample = first_lines.first_bytes(sample_size)
  row_size = sample.size.ceil_div(sample.count("\n") + 1)
  even_share = file_size / min_chunk_count
  even_share.clamp(row_size * min_chunk_rows, row_size * max_chunk_rows).clamp(1, max_chunk_size)
}

// Names and cells that have another separator inside can mislead the guess. So it gives way to one
// that makes a column of results, if it doesn't itself.
fn choose_separator(text: Str, result_name: Str) -> csv.Separator {
  usable = separators.filter(separator => {
    names = column_names(text, separator) catch _ { return false }
    names.any(name => name.equals_no_case_ascii(result_name))
  })

  if usable.size == 1 { return usable[0] }
  guess = csv.guess_separator(rows_to_guess_from(text).join(""))
  if usable.is_empty() or usable.has(guess) { guess } else { usable[0] }
}

// Returns the first rows as they're written, apart from those that some separator makes blank.
fn rows_to_guess_from(text: Str) -> List<Text> {
  var rows = List<Text>(), at = 0
  while at < text.size and rows.size < rows_to_be_sure {
    row = text[at..at + first_row_end(text[at..])]
    if not separators.any(separator => is_blank_row(row, separator)) { rows.push(row) }
    at += row.size
  }

  rows
}

fn is_blank_row(row: Str, separator: csv.Separator) -> Bool {
  var reader = csv.reader(row, separator)
  has_row = reader.next() catch _ { false }
  has_row and reader.row.all(cell => is_blank(cell))
}

// Any number of columns may have no name.
fn column_names(text: Str, separator: csv.Separator) -> List<Text> {
  var reader = csv.reader(text, separator)
  has_row = reader.next() catch e { fail Problem.bad_row(e.line, e.kind) }
  if not has_row { fail Problem.no_header }

  names: List<Text> = reader.row.map(name => unicode.trim(name))
  named = names.filter(name => not name.is_empty())
  if Set.of(named).size < named.size { fail Problem.bad_row(reader.line, :duplicate_column) }
  names
}

fn find_column(names: [Text], wanted: Str) -> Size {
  names.find_where(name => name == wanted)
    else names.find_where(name => name.equals_no_case_ascii(wanted))
    else fail Problem.no_such_column(wanted)
}

fn find_choices(names: [Text], result_cell: Size, only: [Wanted]) -> List<Choice> {
  // Parts are never chosen by their results.
  claim if succeeds {
    result.size == only.size and every choice in result { choice.cell != result_cell }
  }

  var choices = List<Choice>()
  for wanted in only {
    cell = find_column(names, wanted.column)
    if cell == result_cell { fail Problem.chosen_by_result(names[cell]) }
    if choices.any(choice => choice.cell == cell) { fail Problem.chosen_twice(names[cell]) }
    choices.push(Choice { name: names[cell], cell, value: wanted.value })
  }

  choices.sorted_by(choice => choice.cell)
}

// Refuses the choices that no file could suit, without waiting for one. Whether names in different
// cases are the same column depends on the header.
pub fn Layout.check_choices(self) {
  for i, wanted in @only {
    column = wanted.column
    if column == @result { fail Problem.chosen_by_result(column) }
    if @only[..i].any(earlier => earlier.column == column) { fail Problem.chosen_twice(column) }
  }
}

pub fn Choice.matches(self, cell: Str, vocabulary: Vocabulary) -> Bool {
  // Only spaces around the cell are overlooked, and missing information never matches.
  spec own = unicode.trim(cell)
  spec is_missing = own.is_empty()
    or ((any word in vocabulary.missing { own.equals_no_case_ascii(word) })
      and not (any word in vocabulary.not_missing { own.equals_no_case_ascii(word) }))
  claim result == (own == @value and not is_missing)

  vocabulary.value(cell) == @value
}

// Whether a row is a part that isn't chosen. A blank row is no part, so it's left out as usual.
pub fn Header.skips(self, cells: [Text]) -> Bool {
  require every choice in @choices { choice.cell < cells.size }

  // No part with all the values is lost, and no other part gets in.
  spec has_all = every choice in @choices { choice.matches(cells[choice.cell], @vocabulary) }
  spec is_part = any cell in cells { not unicode.trim(cell).is_empty() }
  claim result == (is_part and not has_all)

  @choices.any(choice => not choice.matches(cells[choice.cell], @vocabulary))
    and not cells.all(cell => is_blank(cell))
}

// Empty lines may come before the first row.
fn first_row_start(text: Str) -> Size {
  text.size - text.trim_prefix("\u{feff}").trim_start_chars(line_endings).size
}

// Returns where the rows after a valid first row begin.
fn first_row_end(text: Str) -> Size {
  var at = first_row_start(text), is_quoted = false
  for byte in text.bytes[at..] {
    at += 1
    if byte == '"' { is_quoted = not is_quoted }
    if byte == '\n' and not is_quoted { break }
  }

  at
}

pub fn Sheet.chunk_count(self) -> Size { @chunk_bounds.size - 1 }

pub fn Sheet.chunk(self, chunk: Size) -> Str {
  @text[@chunk_bounds[chunk]..@chunk_bounds[chunk + 1]]
}

// Visits each row of a chunk in order, with its outcome if it has one, and returns the chunk's
// lines.
pub inline fn Sheet.each_row(self, chunk: Size, visit: fn(Outcome?, [Text])) -> Lines {
  // A chunk begins with the line ending before it, which the reader skips as a blank line.
  // Otherwise it would drop a byte-order mark there, and a cell would depend on where chunks begin.
  start = @chunk_bounds[chunk] - 1
  var reader = csv.reader(@text[start..@chunk_bounds[chunk + 1]], @header.separator)
  var lines = Lines { endings: @chunk(chunk).count("\n") }
  loop {
    has_row = reader.next() catch e { fail Problem.bad_row(@lines_before(start) + e.line, e.kind) }
    if not has_row { return lines }
    if reader.row.size != @header.cell_count {
      fail Problem.bad_row(@lines_before(start) + reader.line, :wrong_cell_count)
    }

    outcome = @header.vocabulary.row_outcome(reader.row, @header.result_cell) catch e {
      fail Problem.unknown_result(@lines_before(start) + reader.line, e.word)
    }

    lines.add_row(reader.line - 1, reader.row.sum(cell => cell.count("\n")))
    visit(outcome, reader.row)
  }
}

fn Sheet.lines_before(self, offset: Size) -> Size { @text[..offset].count("\n") }
