// The helpers for the tests in command/, which run the real main on a simulated machine.
import random
import sim
import tasks
import server/scenarios { CommandResult, run_command, start_command, write_file }
import ./index { index_of }
import ./model { Factory }
import ./samples { BlankResult, Export, Pick }

// M1 fails at night, and not otherwise.
pub const sample = "machine,shift,result\n"
  + "M1,night,fail\n".repeat(20)
  + "M1,night,pass\n".repeat(10)
  + "M1,day,pass\n".repeat(40)
  + "M2,night,pass\n".repeat(49)
  + "M2,night,fail\n"
  + "M1,,fail\n".repeat(2)
  + "M1,night,\n"

pub const three_parts =
  "machine,shift,result\n" + "M1,day,pass\n" + "M1,night,fail\n" + "M2,day,pass\n"

pub const loose_goal = Goal { minimum: Minimum { parts: 2, failures: 2 }, max_size: 2, places: 5 }

// Returns a report without starting the command, which is much quicker.
pub fn analyze(text: Str, layout: Layout, goal: Goal, by_cause: Bool = false) -> Text {
  (header, blocks) = read_text(text, layout, goal.minimum.failures)
  report_on(header, blocks, goal, by_cause)
}

// Plays a scene on a machine that has this text in parts.csv.
pub fn with_tool(scene: fn(), text: Str = sample) {
  scenarios.run(main, autostart: false, files: [("parts.csv", text)], scene)
}

pub fn titles(arguments: Str, input: Str = "", stderr: Str = "") -> List<Text> {
  result = run_command(arguments, input: input)
  expect result.exit_code == 0 and result.stderr == stderr
  result.stdout.lines().filter_map(line => line.cut_text(". ").1.map(title => "{title}"))
}

// Returns the report on a file, with both minimums at 1.
pub fn full_report(options: Str, text: Str, stderr: Str = "") -> Text {
  write_file("parts.csv", text)
  result = run_command("--min-parts 1 --min-failures 1 {options} parts.csv")
  expect result.exit_code == 0 and result.stderr == stderr
  result.stdout
}

// Tries the text as a file and from a pipe.
pub fn expect_report(options: Str, text: Str, expected: Str) {
  with_tool(() => {
    write_file("parts.csv", text)
    expect run_command("{options} parts.csv") == CommandResult { stdout: expected }
    expect run_command(options, input: text) == CommandResult { stdout: expected }
  })
}

pub fn refusal(exit_code: u8, message: Str) -> CommandResult {
  CommandResult { exit_code, stderr: "badparts: {message}\n" }
}

pub fn warning(message: Str) -> Text { "badparts: warning: quotes join {message}\n" }

// How a report ends if it has no findings. `minimums` is written as it is there.
pub fn no_findings(minimums: Str = "30 parts and 5 failures") -> Text {
  "\nNo combination with at least {minimums} fails more often than the other parts.\n"
}

// Reads a row of a finding's table back, as its failures and its parts.
pub fn printed_counts(line: Str) -> (Int, Int) {
  [.., failed, parts, _] =
    line.replace(",", "").words().list() else panic("a row ends with three numbers")
  (failed.to_int() else panic("it's a count"), parts.to_int() else panic("it's a count"))
}

const sample_report = """
  122 parts, 23 failed (18.85%)
  Left out: 1 part with no result
  Missing shift: 2 parts

  1. machine=M1 + shift=night
     strength 53.5, 20.44 times the failure rate of all other parts
                           failed  parts    rate
     these parts               20     30  66.67%
     with another machine       1     50   2.00%
     with another shift         0     40   0.00%
     all other parts            3     92   3.26%

  """

test "it reports on a file or on standard input" with scenarios {
  with_tool(() => {
    expect run_command("--top 1 parts.csv") == CommandResult { stdout: sample_report }
    expect run_command("--top 1", input: sample) == CommandResult { stdout: sample_report }
    expect run_command("--top 1 -", input: sample) == CommandResult { stdout: sample_report }
  })
}

test "every printed count is a direct count of the parts" (factory: Factory) {
  parts = factory.parts()
  conditions = Map.of(model.findings(parts, 1, 1, 4), found => {
    (model.describe(found.conditions), found.conditions)
  })

  goal = Goal { minimum: Minimum { parts: 1, failures: 1 }, max_size: 4, places: 40 }
  output = analyze(model.csv_of(parts), Layout {}, goal)
  sections = output.split_text("\n\n").filter(section => section.contains("these parts"))
  expect sections.size == min(conditions.size, goal.places)
  for section in sections {
    lines = section.lines().filter(line => not line.ends_with("this could be chance."))
    title = lines[0].cut_text(". ").1 else panic("a finding is numbered")
    expect lines[3..].map(printed_counts) == model.comparisons(parts, conditions[title])
  }
}

test "a finding that the search miscounted is never printed" {
  goal = Goal { minimum: Minimum { parts: 1, failures: 1 }, max_size: 4, places: 3 }
  index = index_of(sample, chunk_count: 1)
  var findings = search.strongest(index, goal)
  edit counts = findings[each(0..3)].counts
  if each(true, false) { counts.failed -= 1 } else { counts.passed -= 1 }

  sim.allow_panics(1)
  output = tasks.isolated(() => report.write(index, [], findings, goal)) catch _ { "stopped" }
  expect output == "stopped"
}

test "when defects strike at random, each finding says that it could be chance" {
  var rng = random.new(each(1, 2, 3)), text = "a,b,c,result\n"
  for _ in 0..2000 {
    result = if rng.below(10) == 0 { "fail" } else { "pass" }
    text.add("{rng.below(6)},{rng.below(3)},{rng.below(4)},{result}\n")
  }

  goal = Goal { minimum: Minimum { parts: 20, failures: 5 }, max_size: 4, places: 10 }
  expect analyze(text, Layout {}, goal).count("could be chance") == 10
}

test "a finding may equal each limit, but not pass it" with scenarios {
  singles: List<Text> = ["machine=M1", "shift=night"]
  with_tool(() => {
    expect titles("parts.csv --min-parts 30 --min-failures 20 --max-size 2")[1..] == singles
    expect titles("parts.csv --min-parts 31") == singles
    expect titles("parts.csv --min-failures 21") == singles
    expect titles("parts.csv --max-size 1") == singles
  })
}

test "a limit can be as large as any number" with scenarios {
  largest = Int.max_value()
  with_tool(() => {
    expect titles("parts.csv --top {largest}").size == 3
    expect titles("parts.csv --min-parts {largest} --min-failures {largest}").is_empty()
  })
}

test "it says when there's nothing to report" with scenarios {
  with_tool(() => {
    expect run_command("", input: "a,result\n")
      == CommandResult { stdout: "0 parts, 0 failed\n" + no_findings() }
  })
}

test "options name a file's own columns and words" with scenarios {
  input = "id,region,leak\n1,NA,drip\n2,NA,flood\n3,tbd,drip\n4,EU,dry\n"
  words = "--result leak --ignore id --fail drip --fail flood --pass dry --missing TBD"
    + " --not-missing NA"
  with_tool(() => {
    expect titles("{words} --min-parts 1 --min-failures 1", input) == ["region=NA"]
  })
}

test "--not-missing keeps a word as a circumstance, in its own case" with scenarios {
  input = "region,result\nNA,fail\nna,fail\n-,fail\nN/A,fail\nEU,pass\nEU,NA\n"
  with_tool(() => {
    expect titles(`--not-missing " Na" --not-missing - --min-parts 1 --min-failures 1`, input)
      == ["region=-", "region=NA", "region=na"]
    expect run_command("--not-missing EU", input: input) == run_command("", input: input)
  })
}

test "a blank is always missing" with scenarios {
  with_tool(() => {
    result = run_command("--not-missing \"{each("", " ", "\u{a0}")}\" parts.csv")
    expect result.exit_code == 2 and result.stdout == "" and result.stderr.contains("blank")
  })
}

test "an option can be copied from a file whose cells are padded" with scenarios {
  input = "id  , lot  , leak\n1   , NONE , drip\n2   , L7   , drip\n3   , L8   ,     \n"
  words = each(
    `--result leak --ignore id --fail drip --pass "" --missing " NONE "`,
    `--result " leak" --ignore "id  " --fail " drip" --pass "     " --missing NONE`,
  )
  with_tool(() => {
    expect titles("{words} --min-parts 1 --min-failures 1", input) == ["lot=L7"]
  })
}

test "rows of commas don't pass when only defects are written down" with scenarios {
  input = "plant,machine,result\nLeeds,M1,fail\nLeeds,M1,\nLeeds,M2,fail\nLeeds,M2,\n,,\n,,\n,,\n"
  with_tool(() => {
    expect full_report(`--pass ""`, input)
      == "4 parts, 2 failed (50.00%)\nLeft out: 3 parts with no result\n"
        + no_findings("1 part and 1 failure")
  })
}

test "a row with only an ignored cell or a word for missing information is a part" with scenarios {
  input = "serial,lot,result\nP1,L1,fail\n ,\"\", \nP2,L1,fail\nP3,,\n,N/A,\n\nP5,L2,\n,,\n"
  expected = """
    5 parts, 2 failed (40.00%)
    Left out: 2 parts with no result
    Missing lot: 2 parts

    1. lot=L1
       strength 6.7, and no other part failed
                         failed  parts     rate
       these parts            2      2  100.00%
       with another lot       0      1    0.00%
       all other parts        0      3    0.00%
       In a search this wide, this could be chance.

    """
  with_tool(() => {
    expect full_report(`--pass "" --ignore serial`, input) == expected
  })
}

test "rows of commas don't fail when only passes are written down" with scenarios {
  input = "lot,result\n,\nL1,\nL1,\nL2,ok\nL2,ok\nL2,\n,\n"
  expected = """
    5 parts, 3 failed (60.00%)
    Left out: 2 parts with no result

    1. lot=L1
       strength 2.9, 3.00 times the failure rate of all other parts
                         failed  parts     rate
       these parts            2      2  100.00%
       with another lot       1      3   33.33%
       all other parts        1      3   33.33%
       In a search this wide, this could be chance.

    """
  with_tool(() => { expect full_report(`--fail "" --pass ok`, input) == expected })
}

// Splits a report into how many parts were left out, and all its other lines.
fn split_left_out(output: Str) -> (Int, List<Text>) {
  var lines: List<Text> = output.lines().map(line => line)
  at = lines.find_where(line => line.starts_with("Left out: ")) else return (0, lines)
  count = lines.remove(at).replace(",", "").words().get(2)?.to_int() else panic("it's a count")
  (count, lines)
}

type RunLength = Int where 1 <= it <= 300  // A run can fill a whole batch.

test "blank rows change nothing in a report but how many parts were left out" (
  export: Export,
  blank: BlankResult,
  places: [u16; 3],
  run: RunLength,
  has_line_breaks: Bool,
) {
  set_time_limit(120s)
  layout = Layout { ignored: export.ignored(), vocabulary: blank.vocabulary() }
  padded = export.with_blank_rows(places, run, has_line_breaks)
  for by_cause in [false, true] {
    (left_out, lines) = split_left_out(analyze(export.text(), layout, loose_goal, by_cause))
    expect split_left_out(analyze(padded, layout, loose_goal, by_cause))
      == (left_out + 3 * run, lines)
  }
}

test "nor do they count among the parts that --only skips" (
  export: Export,
  pick: Pick,
  blank: BlankResult,
  places: [u16; 3],
  run: RunLength,
  has_line_breaks: Bool,
) {
  set_time_limit(120s)
  only = export.only(pick)
  layout = Layout { ignored: export.ignored(), only, vocabulary: blank.vocabulary() }
  padded = export.with_blank_rows(places, run, has_line_breaks)
  (left_out, lines) = split_left_out(analyze(export.text(), layout, loose_goal))
  expect split_left_out(analyze(padded, layout, loose_goal)) == (left_out + 3 * run, lines)
}

table Filler | written: Str | is_blank: Bool {
  empty      | ""           | true
  spaces     | " \u{a0}"    | true
  quoted     | "\" \""      | true
  two_lines  | "\"\n\""     | true
  value      | "x"          | false
  missing    | " ?"         | false
  accented   | "é"          | false
  quote      | "\"\"\"\""   | false
  separator  | "\",\""      | false
}

test "a row with anything in any cell is a part" (rows: List<[Filler; 3]>, result_cell: u8) {
  var names: List<Text> = ["id", "", "lot"]
  names.insert(Int(result_cell) % 4, "result")
  var text = names.join(",") + "\n"
  for row in rows {
    var cells: List<Text> = row.map(cell => cell.written)
    cells.insert(Int(result_cell) % 4, "")
    text.add(cells.join(",") + "\n")
  }

  blank_count = rows.count(row => row.all(cell => cell.is_blank))
  layout = Layout { ignored: ["id"], vocabulary: BlankResult.passes.vocabulary() }
  (left_out, lines) = split_left_out(analyze(text, layout, loose_goal))
  expect left_out == blank_count and lines[0].starts_with("{rows.size - blank_count} part")
}

test "naming an unknown result with --missing doesn't make N/A a lot" with scenarios {
  input = "lot,result\nN/A,fail\nN/A,fail\nL1,pass\nL1,pass\nL1,rework\n"
  summary = "4 parts, 2 failed (50.00%)\nLeft out: 1 part with no result\nMissing lot: 2 parts\n"
  with_tool(() => {
    expect full_report("--missing rework", input) == summary + no_findings("1 part and 1 failure")
  })
}

test "--not-missing outranks --missing, except in the column of results" with scenarios {
  input = "route,result\nNA,fail\nNA,fail\nrework,fail\nEU,pass\nEU,pass\nEU,pass\nN/A,pass\n"
    + "EU,NA\nEU,rework\n"
  options = `--not-missing " na " --missing rework --not-missing rework`
  expected = """
    7 parts, 3 failed (42.86%)
    Left out: 2 parts with no result
    Missing route: 1 part

    1. route=NA
       strength 4.6, 5.00 times the failure rate of all other parts
                           failed  parts     rate
       these parts              2      2  100.00%
       with another route       1      4   25.00%
       all other parts          1      5   20.00%
       In a search this wide, this could be chance.

    2. route=rework
       strength 1.9, 3.00 times the failure rate of all other parts
                           failed  parts     rate
       these parts              1      1  100.00%
       with another route       2      5   40.00%
       all other parts          2      6   33.33%
       In a search this wide, this could be chance.

    """
  with_tool(() => { expect full_report(options, input) == expected })
}

test "a failed lookup isn't a lot" with scenarios {
  input = "lot,result\n#N/A,fail\n#N/A,fail\nL1,pass\nL1,pass\nL1,pass\n"
  summary = "5 parts, 2 failed (40.00%)\nMissing lot: 2 parts\n"
  with_tool(() => {
    expect full_report("", input) == summary + no_findings("1 part and 1 failure")
  })
}

test "a spreadsheet's errors are missing, and other text that begins with # isn't" with scenarios {
  input = "lot,result\n#n/a,fail\n #REF! ,fail\n#VALUE!,fail\n#NAME?,fail\n#DIV/0!,fail\n"
    + "#NUM!,fail\n#NULL!,fail\n#7,fail\n#8,pass\n#8,pass\n#8,#N/A\n"
  expected = """
    10 parts, 8 failed (80.00%)
    Left out: 1 part with no result
    Missing lot: 7 parts

    1. lot=#7
       strength 0.5, 1.29 times the failure rate of all other parts
                         failed  parts     rate
       these parts            1      1  100.00%
       with another lot       0      2    0.00%
       all other parts        7      9   77.78%
       In a search this wide, this could be chance.

    """
  with_tool(() => { expect full_report("", input) == expected })
}

const usual_words: List<Text> =
  "NA N/A NaN null unknown ? - #N/A #REF! #VALUE! #NAME? #DIV/0! #NUM! #NULL!".words()
    .map(word => word)

// The serial numbers are crowded, and so are read in another way than the lots.
fn file_with_gaps(gap: Str) -> Text {
  var text = "serial,lot,result\n"
  for part in 0..400 {
    result = if part % 10 == 0 { "fail" } else if part % 10 == 1 { gap } else { "pass" }
    text.add(if part % 20 == 0 { "{gap},{gap},{result}\n" } else { "#{part},#L,{result}\n" })
  }

  text
}

test "each usual word counts as a blank does, unless it's given to --not-missing" with scenarios {
  set_time_limit(120s)
  word = each(usual_words)
  with_tool(() => {
    expected = full_report("", file_with_gaps(""))
    for gap in [word, word.lower_ascii(), "\" {word.upper_ascii()}\""] {
      expect full_report("--missing tbd --not-missing x", file_with_gaps(gap)) == expected
    }

    kept = full_report("--not-missing {word.lower_ascii()}", file_with_gaps(word))
    expect kept.starts_with("360 parts, 40 failed (11.11%)\nLeft out: 40 parts with no result\n\n")
    expect kept.contains("1. serial={word}\n") and kept.contains("2. lot={word}\n")
  })
}

test "a cell can't send control characters to the terminal" with scenarios {
  input = "a,result\n\"\u{1b}[2J\nx\",fail\ny,pass\n"
  stderr = warning("2 lines into 1 row, first at line 2")
  with_tool(() => {
    expect titles("--min-parts 1 --min-failures 1", input, stderr) == ["a=\u{fffd}[2J\u{fffd}x"]
  })
}

test "a bad command line exits with 2" with scenarios {
  with_tool(() => {
    expect run_command("x") == refusal(2, "\"x\": no such file or folder")
    expect run_command("--fail pass") == refusal(2, "\"pass\" can't mean both a pass and a failure")
    expect run_command(`--fail " pass"`) == run_command("--fail pass")
    for option in ["--max-size 5", "--max-size 0", "--top 0", "--min-parts 0", "--min-failures 0"] {
      expect run_command("parts.csv {option}").exit_code == 2
    }
  })
}

test "a reader that goes away ends the tool with 141" with scenarios {
  with_tool(() => {
    process = start_command("parts.csv")
    process.close_output()
    expect process.wait_for_exit(1m) == 141
  })
}

// This is large enough to be read a chunk at a time. Its parts' notes may take several lines.
fn large_file(note: Str, note_every: Size, last_row: Str) -> Text {
  var text = "\u{feff}\r\nserial,note,\"the\nmachine\",result\n"
  for part in 1..=9000 {
    serial = if part % 1400 == 0 { "again" } else { "serial-number-{part.zero_pad(9)}" }
    result = if part % 7 == 0 or (part % 5 == 1 and part % 3 == 0) { "fail" } else { "pass" }
    text.add("{serial},{if part % note_every == 0 { note } else { "" }},M{part % 5},{result}\n")
  }

  text + last_row
}

test "a large file gets the same answer as it does from a pipe" with scenarios {
  set_time_limit(120s)
  (text, exit_code) = each(
    (large_file("plain", 2, "x,,M1,fail"), 0),
    (large_file("\"two\nlines\"", 5000, "\n\n"), 0),
    (large_file("\"{"x,,M1,fail\n".repeat(30_000)}\"", 5000, ""), 0),
    (large_file("plain", 2, "x,,M1,scrap\n"), 1),
    (large_file("plain", 2, "x,,M1,fail\r"), 1),
    (large_file("5\" bolt", 5000, ""), 1),
  )

  with_tool(text: text, scene: () => {
    piped = run_command("--min-parts 5", input: text)
    expect piped.exit_code == exit_code
      and piped.stdout.contains("serial=again") == (exit_code == 0)
    expect run_command("--min-parts 5 parts.csv") == piped
  })
}

// Rewrites a file of these rows just before each of the run's file operations in turn.
fn expect_no_mix_of_versions(rows: Str) {
  before = "machine,result,note\n{rows}"
  after = before.replace("M1", "M3") + "M2,pass,x\n"
  with_tool(text: before, scene: () => {
    reports = [before, after].map(text => run_command("", input: text))
    operation = each(1..=30)
    (result, rewrite) = sim.pause_at_file_operation(
      operation,
      1m,
      () => run_command("parts.csv"),
      _ => write_file("parts.csv", after),
    )

    if operation == 30 { expect rewrite is none }  // So no operation was left out.
    expect reports.has(result)
  })
}

test "a large file that's rewritten during a run isn't read as a mix of both" with scenarios {
  set_time_limit(120s)
  expect_no_mix_of_versions("M1,fail,{"x".repeat(20)}\nM2,pass,{"x".repeat(20)}\n".repeat(5000))
}

// The first is small, and the second has too few rows in its head to be read in pieces.
test "nor is a file that's read whole" with scenarios {
  set_time_limit(120s)
  expect_no_mix_of_versions("M1,fail,{"x".repeat(each(1, 20_000))}\nM2,pass,\n".repeat(30))
}

// The first parts alternate between two lots in runs of 100, and every tenth of L1's fails. The
// later ones have so many lots that their chunks are crowded.
fn report_on_lots(early_count: Size, later_row: fn(Size) -> Text) -> Text {
  var text = "lot,result\n"
  for part in 0..early_count {
    lot = part / 100 % 2
    text.add("L{lot},{if lot == 1 and part % 10 == 0 { "fail" } else { "pass" }}\n")
  }

  for part in early_count..100_000 { text.add(later_row(part)) }
  goal = Goal { minimum: Minimum { parts: 30, failures: 5 }, max_size: 4, places: 10 }
  analyze(text, Layout {}, goal)
}

test "a lot is counted in crowded chunks, even if it only fails in others" {
  lines = report_on_lots(25_000, part => "L{if part % 100 == 0 { 1 } else { part }},pass\n").lines()
  expect lines[2] == "1. lot=L1" and lines.size == 8
  expect lines[5..].map(printed_counts) == [(1250, 13_250), (0, 86_750), (0, 86_750)]
}

test "lots that are too rare to search don't add up to a finding" {
  output = report_on_lots(50_000, part => "L{part},{if part % 5 == 0 { "fail" } else { "pass" }}\n")
  expect output.starts_with("100,000 parts, 12,500 failed (12.50%)\n\nNo combination ")
}
