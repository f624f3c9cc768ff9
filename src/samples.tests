// Generates CSV files that are written in every way that the format allows.
import random
import ./vocabulary { Word }

pub type Kind = short | medium | long | odd | serial | many | ignored

pub data Export {
  seed: u64,
  row_count: Int where 0 <= it <= 700,
  kinds: [Kind; 3],
  result_cell: Int where 0 <= it <= 3,
  separator: Int where 0 <= it <= 3,
  uses_cr: Bool,
  has_blank_lines: Bool,
  ends_with_newline: Bool,
}

const odd_cells: List<Text> = [
  "",
  " ",
  "NA",
  "n/a",
  " Unknown",
  "-",
  "?",
  "\u{a0}",
  "\"\"",
  "\"NULL\"",
  "x",
  " x",
  "x\u{a0}",
  "\"x\"",
  "x\u{0}",
  "\u{0}",
  "é",
  "\u{feff}x",
  "\"x,;|\ty\"",
  "\"x\"\"\"",
  "\"\"\"\"",
  "x y",
  "!",
  "unknowN",
  "unknow1",
]

const results: List<Text> = ["pass", "pass", "pass", "fail", "fail", " FAIL", "\"pass\"", "", "n/a"]

pub fn Export.ignored(self) -> List<Word> {
  [1, 2].filter(i => @kinds[i] == :ignored).map(i => "c{i}")
}

pub fn Export.text(self) -> Text {
  var rng = random.new(@seed)
  (separator, ending) = ([",", ";", "\t", "|"][@separator], if @uses_cr { "\r\n" } else { "\n" })
  var names: List<Text> = ["c0", "c1", "c2"]
  names.insert(@result_cell, "result")
  var text = names.join(separator)
  for row in 0..@row_count {
    var cells = @kinds.map(kind => random_cell(edit rng, kind, row))
    cells.insert(@result_cell, results[rng.below(results.size)])
    if @has_blank_lines and rng.below(30) == 0 { text.add(ending) }
    text.add(ending + cells.join(separator))
  }

  if @ends_with_newline { text + ending } else { text }
}

fn random_cell(edit rng: random.Rng, kind: Kind, row: Int) -> Text {
  if kind == :odd or rng.below(40) == 0 {
    cell = odd_cells[rng.below(odd_cells.size)]
    if (kind != :short or cell.size < 4) and (kind != :medium or cell.size < 8) { return cell }
  }

  match kind {
    :short | :odd => "M{rng.below(2 + row / 8)}"
    :medium => "{["", "a", "bb", "ccc", "dddd", "eeeee"][rng.below(6)]}{rng.below(1 + row / 50)}"
    :many => "{rng.below(400)}"
    :serial | :ignored => if rng.below(50) == 0 { "again" } else { "P{"0".repeat(row / 20)}{row}" }

    // These are of every size around the ends of words, and differ in only one byte.
    :long => {
      size = rng.below(4 + row / 16)
      before = [0, size / 2, size][rng.below(3)]
      "{"a".repeat(before)}{rng.below(2)}{"a".repeat(size - before)}"
    }
  }
}
