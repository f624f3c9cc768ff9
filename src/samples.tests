// Generates CSV files that are written in every way that the format allows.
import csv
import random
import unicode
import ./sheet { Wanted }
import ./vocabulary { Vocabulary, Word }

pub type Kind = short | medium | long | odd | serial | many | ignored

pub data Export {
  seed: u64,
  row_count: Int where 0 <= it <= 700,
  kinds: [Kind; 3],
  result_cell: Int where 0 <= it <= 3,
  separator: Int where 0 <= it <= 3,
  uses_cr: Bool,
  has_blank_lines: Bool,
  ends_with_newline: Bool,
}

const odd_cells: List<Text> = [
  "",
  " ",
  "NA",
  "n/a",
  " Unknown",
  "-",
  "?",
  "\u{a0}",
  "\"\"",
  "\"NULL\"",
  "x",
  " x",
  "x\u{a0}",
  "\"x\"",
  "x\u{0}",
  "\u{0}",
  "é",
  "\u{feff}x",
  "\"x,;|\ty\"",
  "\"x\"\"\"",
  "\"\"\"\"",
  "x y",
  "!",
  "unknowN",
  "unknow1",
  "#n/A",
  "#Name?",
  "#DIV/0!",
  "#N/B",
  "#",
]

// Those that are missing information, once they're trimmed and in lower case.
const gaps: List<Text> = ["", "na", "n/a", "unknown", "-", "?", "null", "#n/a", "#name?", "#div/0!"]

const separators: List<Text> = [",", ";", "\t", "|"]
const results: List<Text> = ["pass", "pass", "pass", "fail", "fail", " FAIL", "\"pass\"", "", "n/a"]

pub fn Export.ignored(self) -> List<Word> {
  [1, 2].filter(i => @kinds[i] == :ignored).map(i => "c{i}")
}

// Chooses by the cells of one of its rows, so that some parts usually match.
pub data Pick { row: u16, columns: [Bool; 3] }

pub fn Export.only(self, pick: Pick) -> List<Wanted> {
  text = @text()
  lines = text.lines().filter(line => not line.is_empty())
  cells = @cells_of(lines[Int(pick.row) % lines.size])
  [0, 1, 2].filter(i => pick.columns[i]).map(i => Wanted { column: "c{i}", value: cells[i] })
}

// Returns the file that you'd make by hand, and how many parts it lacks. Blank rows stay in it.
pub fn Export.filtered(self, only: [Wanted]) -> (Text, Size) {
  text = @text()
  lines = text.lines().filter(line => not line.is_empty())
  kept = lines[1..].filter(line => {
    cells = @cells_of(line)
    cells.all(cell => cell.is_empty()) or only.all(wanted => {
      cell = cells[Int(wanted.column[1] - '0')]
      cell == wanted.value and not gaps.has(cell.lower_ascii())
    })
  })

  ("{lines[0]}\n{kept.join("\n")}", lines.size - 1 - kept.size)
}

// Returns what a line has in the columns c0, c1, c2 and result.
fn Export.cells_of(self, line: Str) -> List<Word> {
  text = "\n{line}"  // Otherwise a byte-order mark would be dropped.
  var reader = csv.reader(text, csv.Separator(separators[@separator].bytes[0]))
  _ = reader.next() catch _ { panic("an export is valid") }
  var cells: List<Word> = reader.row.map(cell => unicode.trim(cell))
  result = cells.remove(@result_cell)
  cells.push(result)
  cells
}

pub type BlankResult = left_out | passes | fails_inspection

pub fn BlankResult.vocabulary(self) -> Vocabulary {
  match self {
    :left_out => Vocabulary {}
    :passes => Vocabulary { passed: ["pass", ""] }
    :fails_inspection => Vocabulary { failed: ["fail", ""] }
  }
}

const blank_cells: List<Text> = ["", "", "", " ", "\t", "\u{a0}", "\"\"", "\" \t\"", "\"\n\""]

// Returns the text with a run of blank rows before each of these rows, or after the last.
pub fn Export.with_blank_rows(self, places: [u16], run: Size, has_line_breaks: Bool) -> Text {
  var rng = random.new(@seed), lines: List<Text> = @text().lines().map(line => line)
  separator = separators[@separator]
  cells = blank_cells.filter(cell => cell != separator and (has_line_breaks or not cell.has('\n')))
  for place in places {
    at = 1 + Int(place) % lines.size
    for _ in 0..run {
      lines.insert(at, List.filled_by(4, _ => cells[rng.below(cells.size)]).join(separator))
    }
  }

  lines.join(@ending()) + if @ends_with_newline { @ending() } else { "" }
}

fn Export.ending(self) -> Text {
  if @uses_cr { "\r\n" } else { "\n" }
}

pub fn Export.text(self) -> Text {
  var rng = random.new(@seed)
  (separator, ending) = (separators[@separator], @ending())
  var names: List<Text> = ["c0", "c1", "c2"]
  names.insert(@result_cell, "result")
  var text = names.join(separator)
  for row in 0..@row_count {
    var cells = @kinds.map(kind => random_cell(edit rng, kind, row))
    cells.insert(@result_cell, results[rng.below(results.size)])
    if @has_blank_lines and rng.below(30) == 0 { text.add(ending) }
    text.add(ending + cells.join(separator))
  }

  if @ends_with_newline { text + ending } else { text }
}

fn random_cell(edit rng: random.Rng, kind: Kind, row: Int) -> Text {
  if kind == :odd or rng.below(40) == 0 {
    cell = odd_cells[rng.below(odd_cells.size)]
    if (kind != :short or cell.size < 4) and (kind != :medium or cell.size < 8) { return cell }
  }

  match kind {
    :short | :odd => "M{rng.below(2 + row / 8)}"
    :medium => "{["", "a", "bb", "ccc", "dddd", "eeeee"][rng.below(6)]}{rng.below(1 + row / 50)}"
    :many => "{rng.below(400)}"
    :serial | :ignored => if rng.below(50) == 0 { "again" } else { "P{"0".repeat(row / 20)}{row}" }

    // These are of every size around the ends of words, and differ in only one byte.
    :long => {
      size = rng.below(4 + row / 16)
      before = [0, size / 2, size][rng.below(3)]
      "{"a".repeat(before)}{rng.below(2)}{"a".repeat(size - before)}"
    }
  }
}
