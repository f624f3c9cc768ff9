// Describes each row by its outcome and its attributes' cells.
fn rows_of(text: Str, layout: Layout = Layout {}) -> List<Text> {
  sheet = Sheet.open(text, layout, text.size / 16 + 1)
  var rows = List<Text>()
  for chunk in 0..sheet.chunk_count() {
    _ = sheet.each_row(chunk, (outcome, cells) => {
      named = sheet.header.headings.map(heading => "{heading.name}={cells[heading.cell]}")
      rows.push("{outcome?.name else "no result"}: {named.join(" ")}")
    })
  }

  rows
}

test "the result can be in any column, and may be missing" {
  expect rows_of("a, Result ,b\n1,pass,2\n3,fail,4\n5,,6")
    == ["passed: a=1 b=2", "failed: a=3 b=4", "no result: a=5 b=6"]
}

test "ignored and unnamed columns aren't attributes" {
  layout = Layout { result: "leak", ignored: ["id"] }
  expect rows_of(",id,a,leak,\n0,p1,1,fail,\n", layout) == ["failed: a=1"]
}

test "a spreadsheet's export is read" {
  expect rows_of("\u{feff}a;result\r\n\"1;2\";fail\r\n") == ["failed: a=1;2"]
  expect rows_of("a\tresult\n1,2\tpass\n") == ["passed: a=1,2"]
  expect rows_of("\u{feff}" + "\r\n".repeat(50) + "a,result\n1,pass\n") == ["passed: a=1"]
}

test "a file isn't refused because its names and cells have another separator" {
  expect rows_of("size (l, w, h);result\n1, 2, 3;fail\n") == ["failed: size (l, w, h)=1, 2, 3"]
}

test "several columns can have only spaces for a name" {
  expect rows_of("a, result, , \n1, fail, , \n") == ["failed: a=1"]
}

test "a header that can't be used is refused" {
  expect rows_of("") fails :no_header
  expect rows_of("a,b\n") fails :no_such_column("result")
  expect rows_of("a,result\n", Layout { ignored: ["b"] }) fails :no_such_column("b")
  expect rows_of("result\npass\n") fails :no_attributes
  expect rows_of("a,a ,result\n") fails :bad_row(1, :duplicate_column)
}

test "the first bad row is reported by its line, whichever chunk it's in" {
  good_rows = each(0..40)
  before = "a,result\n" + "\"two\nlines\",pass\n".repeat(good_rows)
  after = "1,pass\n".repeat(20) + "1,worse\n"
  advice = "name it with --pass or --fail, or with both --missing and --not-missing to leave those"
    + " parts out"
  (row, message) = each(
    ("1,pass,2\n", "{csv.ErrorKind.wrong_cell_count.message()}"),
    ("1\n", "{csv.ErrorKind.wrong_cell_count.message()}"),
    ("5\" bolt,pass\n", "{csv.ErrorKind.bare_quote.message()}"),
    ("1,bad\n", "unknown result \"bad\" ({advice})"),
  )
  messages = rows_of(before + row + after) catch e { [e.message()] }
  expect messages == ["line {2 + 2 * good_rows}: {message}"]
}

table Cell  | written: Str   | value: Str {
  plain     | "x"            | "x"
  empty     | ""             | ""
  two_lines | "\"x\r\n\ny\"" | "x\r\n\ny"
  quoted    | "\"x,\"\"\""   | "x,\""
  marked    | "\u{feff}é"    | "\u{feff}é"
}

test "each row is read once, wherever the chunks end" (cells: List<Cell>, uses_cr: Bool) {
  lines = ["a,result"] + cells.map(cell => "{cell.written},pass")
  expect rows_of(lines.join(if uses_cr { "\r\n" } else { "\n" }))
    == cells.map(cell => "passed: a={cell.value}")
}

// A column's name and its cells list some items, with this between them.
data Listing { between: Int where 0 <= it <= 4, size: Int where 0 <= it <= 4, is_padded: Bool }

fn Listing.cell(self, item: Str) -> Text {
  items = List.filled_by(@size, _ => "{item}").join([", ", ";", "\t", "|", ";\n"][@between])
  if @is_padded { " {items} " } else { items }
}

fn line_of(cells: [Text], separator: Str) -> Text {
  written = cells.map(cell => {
    if cell.contains(separator) or cell.contains("\n") { "\"{cell}\"" } else { "{cell}" }
  })

  written.join(separator) + "\n"
}

test "a table is read back, whatever its separator, names and cells are" (columns: [Listing; 3]) {
  (separator, row_count) = (each(",", ";", "\t", "|"), each(1, 25))
  names = List.filled_by(3, i => columns[i].cell("c{i}"))
  cells = List.filled_by(3, i => columns[i].cell("x"))
  named = [0, 1, 2].filter(i => not names[i].is_blank())
  if named.is_empty() { return }

  row = "failed: {named.map(i => "{names[i].trim()}={cells[i]}").join(" ")}"
  text =
    line_of(names + ["result"], separator) + line_of(cells + ["fail"], separator).repeat(row_count)
  expect rows_of(text) == List.filled(row_count, row)
}

// The header can be split either way, and suggests commas. So do the rows, until one has none.
fn ambiguous_file(rows_with_commas: Size) -> Text {
  "a,result,b;result\n" + "x,fail,y;pass\n".repeat(rows_with_commas) + "y;pass\n".repeat(40)
}

test "a header that's read from a file's first lines has the whole file's separator" {
  text = ambiguous_file(each(0..40))
  whole = Header.read(text, Layout {})
  var head = ""
  for line in text.lines() {
    head.add("{line}\n")
    if Header.of_head(head, Layout {}) is some(header) { expect header == whole }
  }

  expect Header.of_head(head, Layout {}) == whole
}

test "the first lines of those files do mislead" {
  expect Header.read("a,result,b;result\n", Layout {}).separator == ','
  expect Header.read(ambiguous_file(18), Layout {}).separator == ';'
}

test "blank rows that are padded with tabs don't change the separator" {
  blank_rows = "\t,\t\n".repeat(20)
  expect rows_of("lot\t,\tresult\n{blank_rows}L1,fail\n").last() == "failed: lot=L1"
}

// Both separators give a column of results in the header, and split the first rows. Only the file's
// own splits the later ones.
fn rival_lines(own: Char, rival: Char, shared_rows: Size) -> List<Text> {
  var lines: List<Text> = ["a{rival}result{rival}b{own}result\n"]
  lines.grow_by(shared_rows, "x{rival}fail{rival}y{own}pass\n")
  lines.grow_by(40, "y{own}pass\n")
  lines
}

test "blank rows never change how a header is read" {
  (own, rival) = (Char(separators[each(0..4)]), Char(separators[each(0..4)]))
  if own == rival { return }

  var lines = rival_lines(own, rival, each(0, 10, 25))
  header = Header.read(lines.join(""), Layout {})
  cells = List<Text>.filled(header.cell_count, each("", " ", "\t", "\t\n"))
  lines.insert(each(1, 10), line_of(cells, "{Char(header.separator)}").repeat(each(1, 40)))
  expect Header.read(lines.join(""), Layout {}) == header
  for end in [2, 11, 12, lines.size] {
    if Header.of_head(lines[..end].join(""), Layout {}) is some(early) { expect early == header }
  }
}

fn header_choosing(text: Str, only: [(Word, Word)]) -> Header {
  wanted = only.map(((column, value)) => Wanted { column, value })
  Header.read(text, Layout { ignored: ["id"], only: wanted })
}

test "choices have the file's own names and order, and may be of an ignored column" {
  header = header_choosing("id, Lot ,result,lot\n", [("lot", "c"), ("LOT", "b"), ("ID", "a")])
  expect header.choices == [
    Choice { name: "id", cell: 0, value: "a" },
    Choice { name: "Lot", cell: 1, value: "b" },
    Choice { name: "lot", cell: 3, value: "c" },
  ]
}

test "a choice needs a column of its own, which isn't the result's" {
  text = "id,lot,Result\n"
  expect header_choosing(text, [("oven", "a")]) fails :no_such_column("oven")
  expect header_choosing(text, [("lot", "a"), ("LOT", "a")]) fails :chosen_twice("lot")
  expect header_choosing(text, [("RESULT", "fail")]) fails :chosen_by_result("Result")
  expect header_choosing("id,result,Result\n", [("Result", "a")]).choices[0].cell == 2
}

test "a part is skipped unless it has every value, in its own case" {
  header = header_choosing("id,lot,result\n", [("id", "a"), ("lot", "L1")])
  expect not header.skips([" a", "L1\u{a0}", ""])
  expect header.skips(["a", each("l1", "L10", "L", ""), "fail"])
  expect header.skips(["b", "L1", "fail"]) and header.skips(["", "", "?"])
}

test "missing information is never chosen, and a blank row is never skipped" {
  gap: Word = each("", "NA")
  header = header_choosing("id,lot,result\n", [("lot", gap)])
  expect header.skips(["a", gap, "fail"]) and not header.skips(["", " ", ""])
}
