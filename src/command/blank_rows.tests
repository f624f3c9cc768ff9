// Rows in which every cell is blank.
import server/scenarios
import /src/main { analyze, full_report, loose_goal, no_findings, with_tool }
import /src/samples { BlankResult, Export, Pick }
import /src/sheet { Layout }

// Splits a report into how many parts were left out, and all its other lines.
fn split_left_out(output: Str) -> (Int, List<Text>) {
  var lines: List<Text> = output.lines().map(line => line)
  at = lines.find_where(line => line.starts_with("Left out: ")) else return (0, lines)
  count = lines.remove(at).replace(",", "").words().get(2)?.to_int() else panic("it's a count")
  (count, lines)
}

type RunLength = Int where 1 <= it <= 300  // A run can fill a whole batch.

table Filler | written: Str | is_blank: Bool {
  empty      | ""           | true
  spaces     | " \u{a0}"    | true
  quoted     | "\" \""      | true
  two_lines  | "\"\n\""     | true
  value      | "x"          | false
  missing    | " ?"         | false
  accented   | "é"          | false
  quote      | "\"\"\"\""   | false
  separator  | "\",\""      | false
}

test "rows of commas don't pass when only defects are written down" with scenarios {
  input = "plant,machine,result\nLeeds,M1,fail\nLeeds,M1,\nLeeds,M2,fail\nLeeds,M2,\n,,\n,,\n,,\n"
  with_tool(() => {
    expect full_report(`--pass ""`, input)
      == "4 parts, 2 failed (50.00%)\nLeft out: 3 parts with no result\n"
        + no_findings("1 part and 1 failure")
  })
}

test "rows of commas don't fail when only passes are written down" with scenarios {
  input = "lot,result\n,\nL1,\nL1,\nL2,ok\nL2,ok\nL2,\n,\n"
  expected = """
    5 parts, 3 failed (60.00%)
    Left out: 2 parts with no result

    1. lot=L1
       strength 2.9, 3.00 times the failure rate of all other parts
                         failed  parts     rate
       these parts            2      2  100.00%
       with another lot       1      3   33.33%
       all other parts        1      3   33.33%
       In a search this wide, this could be chance.

    """
  with_tool(() => { expect full_report(`--fail "" --pass ok`, input) == expected })
}

test "a row with only an ignored cell or a word for missing information is a part" with scenarios {
  input = "serial,lot,result\nP1,L1,fail\n ,\"\", \nP2,L1,fail\nP3,,\n,N/A,\n\nP5,L2,\n,,\n"
  expected = """
    5 parts, 2 failed (40.00%)
    Left out: 2 parts with no result
    Missing lot: 2 parts

    1. lot=L1
       strength 6.7, and no other part failed
                         failed  parts     rate
       these parts            2      2  100.00%
       with another lot       0      1    0.00%
       all other parts        0      3    0.00%
       In a search this wide, this could be chance.

    """
  with_tool(() => {
    expect full_report(`--pass "" --ignore serial`, input) == expected
  })
}

test "blank rows change nothing in a report but how many parts were left out" (
  export: Export,
  blank: BlankResult,
  places: [u16; 3],
  run: RunLength,
  has_line_breaks: Bool,
) {
  set_time_limit(120s)
  layout = Layout { ignored: export.ignored(), vocabulary: blank.vocabulary() }
  padded = export.with_blank_rows(places, run, has_line_breaks)
  for by_cause in [false, true] {
    (left_out, lines) = split_left_out(analyze(export.text(), layout, loose_goal, by_cause))
    expect split_left_out(analyze(padded, layout, loose_goal, by_cause))
      == (left_out + 3 * run, lines)
  }
}

test "nor do they count among the parts that --only skips" (
  export: Export,
  pick: Pick,
  blank: BlankResult,
  places: [u16; 3],
  run: RunLength,
  has_line_breaks: Bool,
) {
  set_time_limit(120s)
  only = export.only(pick)
  layout = Layout { ignored: export.ignored(), only, vocabulary: blank.vocabulary() }
  padded = export.with_blank_rows(places, run, has_line_breaks)
  (left_out, lines) = split_left_out(analyze(export.text(), layout, loose_goal))
  expect split_left_out(analyze(padded, layout, loose_goal)) == (left_out + 3 * run, lines)
}

test "a row with anything in any cell is a part" (rows: List<[Filler; 3]>, result_cell: u8) {
  var names: List<Text> = ["id", "", "lot"]
  names.insert(Int(result_cell) % 4, "result")
  var text = names.join(",") + "\n"
  for row in rows {
    var cells: List<Text> = row.map(cell => cell.written)
    cells.insert(Int(result_cell) % 4, "")
    text.add(cells.join(",") + "\n")
  }

  blank_count = rows.count(row => row.all(cell => cell.is_blank))
  layout = Layout { ignored: ["id"], vocabulary: BlankResult.passes.vocabulary() }
  (left_out, lines) = split_left_out(analyze(text, layout, loose_goal))
  expect left_out == blank_count and lines[0].starts_with("{rows.size - blank_count} part")
}
