// The warning that quotes have joined several lines into one row.
import server/scenarios { CommandResult, run_command, write_file }
import /src/main { no_findings, warning, with_tool }

test "ditto marks that swallow rows get a warning" with scenarios {
  text = "machine,note,result\nM1,\",fail\nM1,,fail\nM1,,fail\nM2,\",pass\nM2,,pass\n"
  with_tool(() => {
    write_file("parts.csv", text)
    expect run_command("parts.csv") == CommandResult {
      stdout: "2 parts, 0 failed (0.00%)\nMissing note: 1 part\n" + no_findings(),
      stderr: warning("4 lines into 1 row, first at line 2"),
    }
  })
}

test "so do quotes in a skipped row or an ignored column" with scenarios {
  text = "machine,note,result\nM1,\"burr, left\",fail\n\n,,\nM2,\"dent\nsee log\",fail\nM1,,pass\n"
    + "M1,\"scratch\n\ndeep\",fail\n"
  summary = "3 parts, 2 failed (66.67%)\nOnly machine=M1: 1 other part skipped\n"
    + "Left out: 1 part with no result\n"
  with_tool(() => {
    expect run_command("--only machine=M1 --ignore note", input: text) == CommandResult {
      stdout: summary + no_findings(),
      stderr: warning("5 lines into 2 rows, first at line 5"),
    }
  })
}

table Note    | written: Str         | line_breaks: Int {
  empty       | ""                   | 0
  plain       | "x"                  | 0
  quoted      | "\"x,\"\"\""         | 0
  lone_return | "\"x\ry\""           | 0
  blank       | "\"\n\""             | 1
  ditto       | "\",fail\nM1,\""     | 1
  long        | "\"x\r\n\ny\"\"\n\"" | 3
}

type EmptyLines = Int where 0 <= it <= 2

// Its notes are in a column that's searched, one that's ignored and one with no name.
data NotedRow { empty_lines_before: EmptyLines, notes: [Note; 3], is_chosen: Bool }

test "the warning accounts for every line that isn't a row of its own" (
  top: EmptyLines,
  has_long_name: Bool,
  rows: List<NotedRow>,
  uses_cr: Bool,
) with scenarios {
  ending = if uses_cr { "\r\n" } else { "\n" }
  name = if has_long_name { "\"note\n\"" } else { "note" }
  var text = "\u{feff}{ending.repeat(top)}{name},id,,machine,result"
  var joined: List<(Int, Int)> = if has_long_name { [(top + 1, 2)] } else { [] }
  for row in rows {
    text.add(ending.repeat(1 + row.empty_lines_before))
    line_count = 1 + row.notes.sum(note => note.line_breaks)
    if line_count > 1 { joined.push((text.count("\n") + 1, line_count)) }
    for note in row.notes { text.add("{note.written},") }
    text.add(if row.is_chosen { "M1,fail" } else { "," })
  }

  expected = if joined.first() is some((first, _)) {
    lines = joined.sum(one => one.1).with_commas()
    row_count = "{joined.size.with_commas()} {if joined.size == 1 { "row" } else { "rows" }}"
    warning("{lines} lines into {row_count}, first at line {first}")
  } else {
    ""
  }

  with_tool(() => {
    result = run_command("--ignore id {each("", "--only machine=M2", "--causes")}", input: text)
    expect result.exit_code == 0 and result.stderr == expected

    refused = run_command("--ignore id", input: "{text}{ending},,,M1,scrap")
    expect refused.exit_code == 1 and not refused.stderr.contains("warning")
  })
}
