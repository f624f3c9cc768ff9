// What a cell means. Spaces around a cell never matter, and the words here match in any ASCII case.
import unicode

pub type Outcome = failed | passed

// Cells and columns' names are trimmed before they're compared, so no other text could match one.
pub type Word = Text where unicode.trim(it) == it

const placeholders: List<Word> = ["NA", "N/A", "NaN", "null", "unknown", "?", "-"]

const spreadsheet_errors: List<Word> = [
  "#N/A", "#REF!", "#VALUE!", "#NAME?", "#DIV/0!", "#NUM!", "#NULL!",
]

pub data Vocabulary {
  failed: List<Word> = ["fail"],
  passed: List<Word> = ["pass"],
  missing: List<Word> = placeholders + spreadsheet_errors,  // So is a blank cell.
  not_missing: List<Word> = [],  // These are values in a circumstance's cell, all the same.
}

pub data UnknownResult { word: Text }

// Returns the value in a circumstance's cell, or none if the information is missing.
pub fn Vocabulary.value(self, cell: Str) -> Str? {
  from cell

  // Missing information is never given a value that it could match by, unless it's asked for.
  spec is_kept = any word in @not_missing { unicode.trim(cell).equals_no_case_ascii(word) }
  claim (result is none)
    == (unicode.trim(cell).is_empty()
      or (not is_kept and any word in @missing { unicode.trim(cell).equals_no_case_ascii(word) }))
  claim if result is some(value) { value == unicode.trim(cell) }

  trimmed = unicode.trim(cell)
  if trimmed.is_empty() { return none }
  if is_one_of(trimmed, @missing) and not is_one_of(trimmed, @not_missing) { none } else { trimmed }
}

// A cell of printable ASCII with no spaces has a value, unless it's a word for missing information.
pub proof fn Vocabulary.ordinary_cell_has_value(self, cell: Str) {
  require cell.size > 0, every byte in cell.bytes { ' ' < byte < 128 }
  require every word in @missing { not cell.bytes.equals_no_case_ascii(word.bytes) }
  claim @value(cell) returns _ and @value(cell) is not none
}

// Returns the outcome in a result's cell, or none if the part has no result. Any other word is
// refused, since taking it for a pass would hide a defect.
pub fn Vocabulary.outcome(self, cell: Str) -> Outcome? {
  // Only a word for a pass or a failure is one, and only missing information is left out.
  spec is_pass = any own in @passed { unicode.trim(cell).equals_no_case_ascii(own) }
  spec is_failure = any own in @failed { unicode.trim(cell).equals_no_case_ascii(own) }
  spec is_missing = unicode.trim(cell).is_empty()
    or any own in @missing { unicode.trim(cell).equals_no_case_ascii(own) }
  claim succeeds == (is_pass or is_failure or is_missing)
  claim if succeeds {
    (result == :passed) == is_pass and (result == :failed) == (is_failure and not is_pass)
  }

  word = unicode.trim(cell)
  if is_one_of(word, @passed) { return :passed }
  if is_one_of(word, @failed) { return :failed }
  if word.is_empty() or is_one_of(word, @missing) { return none }
  fail UnknownResult { word }
}

// Returns the outcome in a row. A blank row has none, even if a blank is a word for a result.
pub fn Vocabulary.row_outcome(self, cells: [Text], result_cell: Size) -> Outcome? {
  require result_cell < cells.size
  claim if every cell in cells { unicode.trim(cell).is_empty() } {
    succeeds and result is none
  } else {
    if succeeds {
      @outcome(cells[result_cell]) returns own and result == own
    } else {
      @outcome(cells[result_cell]) fails _
    }
  }

  if cells.all(cell => is_blank(cell)) { none } else { @outcome(cells[result_cell]) }
}

pub fn is_blank(cell: Str) -> Bool { unicode.trim(cell).is_empty() }

pub fn Vocabulary.has_blank_result(self) -> Bool {
  is_one_of("", @passed) or is_one_of("", @failed)
}

// Returns a word that stands for both a pass and a failure, if there is one.
pub fn Vocabulary.ambiguous_word(self) -> Text? {
  @failed.first_where(word => is_one_of(word, @passed))
}

inline fn is_one_of(word: Str, words: [Text]) -> Bool {
  claim result == any other in words { word.equals_no_case_ascii(other) }

  // This runs for each cell that isn't cached, and the first letter nearly always saves a call.
  first = word.bytes.first() else return words.any(other => other.is_empty())
  words.any(
    other => other.size == word.size
      and (other.bytes[0] | 0x20) == (first | 0x20)
      and word.equals_no_case_ascii(other)
  )
}

test "a value is trimmed, and keeps its case" {
  expect Vocabulary {}.value(" Lot 7\u{a0}") == "Lot 7"
}

test "a blank cell or a word for missing information has no value and no outcome" {
  cell = each("", "  ", "\u{a0}", "NA", " n/a ", "NULL", "?", "-")
  expect Vocabulary {}.value(cell) is none
  expect Vocabulary {}.outcome(cell) is none
}

test "a word that's kept is a value, and is still no result" {
  vocabulary = Vocabulary { not_missing: ["na", "rework", ""] }
  expect vocabulary.value(" Na") == "Na" and vocabulary.value("rework") == "rework"
  expect vocabulary.value(each("N/A", " ")) is none
  expect vocabulary.outcome("NA") is none
  expect vocabulary.outcome("rework") fails UnknownResult { word: "rework" }
}

test "a result has to be a known word" {
  expect Vocabulary {}.outcome("FAIL ") == :failed
  expect Vocabulary {}.outcome("Pass") == :passed
  expect Vocabulary {}.outcome("rework") fails UnknownResult { word: "rework" }
}

test "a word that's chosen for a result isn't missing there" {
  expect Vocabulary { passed: ["", "-"] }.outcome(each("", "-")) == :passed
}

test "a word can't be both a pass and a failure" {
  expect Vocabulary {}.ambiguous_word() is none
  expect Vocabulary { failed: ["bad", "PASS"] }.ambiguous_word() == "PASS"
}
