// The helpers for the tests in command/, which run the real main on a simulated machine.
import random
import sim
import tasks
import server/scenarios { CommandResult, run_command, start_command, write_file }
import ./index { index_of }
import ./model { Factory }

// M1 fails at night, and not otherwise.
pub const sample = "machine,shift,result\n"
  + "M1,night,fail\n".repeat(20)
  + "M1,night,pass\n".repeat(10)
  + "M1,day,pass\n".repeat(40)
  + "M2,night,pass\n".repeat(49)
  + "M2,night,fail\n"
  + "M1,,fail\n".repeat(2)
  + "M1,night,\n"

pub const three_parts =
  "machine,shift,result\n" + "M1,day,pass\n" + "M1,night,fail\n" + "M2,day,pass\n"

pub const loose_goal = Goal { minimum: Minimum { parts: 2, failures: 2 }, max_size: 2, places: 5 }

// Returns a report without starting the command, which is much quicker.
pub fn analyze(text: Str, layout: Layout, goal: Goal, by_cause: Bool = false) -> Text {
  (header, blocks) = read_text(text, layout, goal.minimum.failures)
  report_on(header, blocks, goal, by_cause)
}

// Plays a scene on a machine that has this text in parts.csv.
pub fn with_tool(scene: fn(), text: Str = sample) {
  scenarios.run(main, autostart: false, files: [("parts.csv", text)], scene)
}

pub fn titles(arguments: Str, input: Str = "", stderr: Str = "") -> List<Text> {
  result = run_command(arguments, input: input)
  expect result.exit_code == 0 and result.stderr == stderr
  result.stdout.lines().filter_map(line => line.cut_text(". ").1.map(title => "{title}"))
}

// Returns the report on a file, with both minimums at 1.
pub fn full_report(options: Str, text: Str, stderr: Str = "") -> Text {
  write_file("parts.csv", text)
  result = run_command("--min-parts 1 --min-failures 1 {options} parts.csv")
  expect result.exit_code == 0 and result.stderr == stderr
  result.stdout
}

// Tries the text as a file and from a pipe.
pub fn expect_report(options: Str, text: Str, expected: Str) {
  with_tool(() => {
    write_file("parts.csv", text)
    expect run_command("{options} parts.csv") == CommandResult { stdout: expected }
    expect run_command(options, input: text) == CommandResult { stdout: expected }
  })
}

pub fn refusal(exit_code: u8, message: Str) -> CommandResult {
  CommandResult { exit_code, stderr: "badparts: {message}\n" }
}

pub fn warning(message: Str) -> Text { "badparts: warning: quotes join {message}\n" }

// How a report ends if it has no findings. `minimums` is written as it is there.
pub fn no_findings(minimums: Str = "30 parts and 5 failures") -> Text {
  "\nNo combination with at least {minimums} fails more often than the other parts.\n"
}

// Reads a row of a finding's table back, as its failures and its parts.
pub fn printed_counts(line: Str) -> (Int, Int) {
  [.., failed, parts, _] =
    line.replace(",", "").words().list() else panic("a row ends with three numbers")
  (failed.to_int() else panic("it's a count"), parts.to_int() else panic("it's a count"))
}

const sample_report = """
  122 parts, 23 failed (18.85%)
  Left out: 1 part with no result
  Missing shift: 2 parts

  1. machine=M1 + shift=night
     strength 53.5, 20.44 times the failure rate of all other parts
                           failed  parts    rate
     these parts               20     30  66.67%
     with another machine       1     50   2.00%
     with another shift         0     40   0.00%
     all other parts            3     92   3.26%

  """

test "it reports on a file or on standard input" with scenarios {
  with_tool(() => {
    expect run_command("--top 1 parts.csv") == CommandResult { stdout: sample_report }
    expect run_command("--top 1", input: sample) == CommandResult { stdout: sample_report }
    expect run_command("--top 1 -", input: sample) == CommandResult { stdout: sample_report }
  })
}

test "every printed count is a direct count of the parts" (factory: Factory) {
  parts = factory.parts()
  conditions = Map.of(model.findings(parts, 1, 1, 4), found => {
    (model.describe(found.conditions), found.conditions)
  })

  goal = Goal { minimum: Minimum { parts: 1, failures: 1 }, max_size: 4, places: 40 }
  output = analyze(model.csv_of(parts), Layout {}, goal)
  sections = output.split_text("\n\n").filter(section => section.contains("these parts"))
  expect sections.size == min(conditions.size, goal.places)
  for section in sections {
    lines = section.lines().filter(line => not line.ends_with("this could be chance."))
    title = lines[0].cut_text(". ").1 else panic("a finding is numbered")
    expect lines[3..].map(printed_counts) == model.comparisons(parts, conditions[title])
  }
}

test "a finding that the search miscounted is never printed" {
  goal = Goal { minimum: Minimum { parts: 1, failures: 1 }, max_size: 4, places: 3 }
  index = index_of(sample, chunk_count: 1)
  var findings = search.strongest(index, goal)
  edit counts = findings[each(0..3)].counts
  if each(true, false) { counts.failed -= 1 } else { counts.passed -= 1 }

  sim.allow_panics(1)
  output = tasks.isolated(() => report.write(index, [], findings, goal)) catch _ { "stopped" }
  expect output == "stopped"
}

test "when defects strike at random, each finding says that it could be chance" {
  var rng = random.new(each(1, 2, 3)), text = "a,b,c,result\n"
  for _ in 0..2000 {
    result = if rng.below(10) == 0 { "fail" } else { "pass" }
    text.add("{rng.below(6)},{rng.below(3)},{rng.below(4)},{result}\n")
  }

  goal = Goal { minimum: Minimum { parts: 20, failures: 5 }, max_size: 4, places: 10 }
  expect analyze(text, Layout {}, goal).count("could be chance") == 10
}

test "a finding may equal each limit, but not pass it" with scenarios {
  singles: List<Text> = ["machine=M1", "shift=night"]
  with_tool(() => {
    expect titles("parts.csv --min-parts 30 --min-failures 20 --max-size 2")[1..] == singles
    expect titles("parts.csv --min-parts 31") == singles
    expect titles("parts.csv --min-failures 21") == singles
    expect titles("parts.csv --max-size 1") == singles
  })
}

test "a limit can be as large as any number" with scenarios {
  largest = Int.max_value()
  with_tool(() => {
    expect titles("parts.csv --top {largest}").size == 3
    expect titles("parts.csv --min-parts {largest} --min-failures {largest}").is_empty()
  })
}

test "it says when there's nothing to report" with scenarios {
  with_tool(() => {
    expect run_command("", input: "a,result\n")
      == CommandResult { stdout: "0 parts, 0 failed\n" + no_findings() }
  })
}

test "options name a file's own columns and words" with scenarios {
  input = "id,region,leak\n1,NA,drip\n2,NA,flood\n3,tbd,drip\n4,EU,dry\n"
  words = "--result leak --ignore id --fail drip --fail flood --pass dry --missing TBD"
    + " --not-missing NA"
  with_tool(() => {
    expect titles("{words} --min-parts 1 --min-failures 1", input) == ["region=NA"]
  })
}

test "an option can be copied from a file whose cells are padded" with scenarios {
  input = "id  , lot  , leak\n1   , NONE , drip\n2   , L7   , drip\n3   , L8   ,     \n"
  words = each(
    `--result leak --ignore id --fail drip --pass "" --missing " NONE "`,
    `--result " leak" --ignore "id  " --fail " drip" --pass "     " --missing NONE`,
  )
  with_tool(() => {
    expect titles("{words} --min-parts 1 --min-failures 1", input) == ["lot=L7"]
  })
}

test "a cell can't send control characters to the terminal" with scenarios {
  input = "a,result\n\"\u{1b}[2J\nx\",fail\ny,pass\n"
  stderr = warning("2 lines into 1 row, first at line 2")
  with_tool(() => {
    expect titles("--min-parts 1 --min-failures 1", input, stderr) == ["a=\u{fffd}[2J\u{fffd}x"]
  })
}

test "a bad command line exits with 2" with scenarios {
  with_tool(() => {
    expect run_command("x") == refusal(2, "\"x\": no such file or folder")
    expect run_command("--fail pass") == refusal(2, "\"pass\" can't mean both a pass and a failure")
    expect run_command(`--fail " pass"`) == run_command("--fail pass")
    for option in ["--max-size 5", "--max-size 0", "--top 0", "--min-parts 0", "--min-failures 0"] {
      expect run_command("parts.csv {option}").exit_code == 2
    }
  })
}

test "a reader that goes away ends the tool with 141" with scenarios {
  with_tool(() => {
    process = start_command("parts.csv")
    process.close_output()
    expect process.wait_for_exit(1m) == 141
  })
}

// This is large enough to be read a chunk at a time. Its parts' notes may take several lines.
fn large_file(note: Str, note_every: Size, last_row: Str) -> Text {
  var text = "\u{feff}\r\nserial,note,\"the\nmachine\",result\n"
  for part in 1..=9000 {
    serial = if part % 1400 == 0 { "again" } else { "serial-number-{part.zero_pad(9)}" }
    result = if part % 7 == 0 or (part % 5 == 1 and part % 3 == 0) { "fail" } else { "pass" }
    text.add("{serial},{if part % note_every == 0 { note } else { "" }},M{part % 5},{result}\n")
  }

  text + last_row
}

test "a large file gets the same answer as it does from a pipe" with scenarios {
  set_time_limit(120s)
  (text, exit_code) = each(
    (large_file("plain", 2, "x,,M1,fail"), 0),
    (large_file("\"two\nlines\"", 5000, "\n\n"), 0),
    (large_file("\"{"x,,M1,fail\n".repeat(30_000)}\"", 5000, ""), 0),
    (large_file("plain", 2, "x,,M1,scrap\n"), 1),
    (large_file("plain", 2, "x,,M1,fail\r"), 1),
    (large_file("5\" bolt", 5000, ""), 1),
  )

  with_tool(text: text, scene: () => {
    piped = run_command("--min-parts 5", input: text)
    expect piped.exit_code == exit_code
      and piped.stdout.contains("serial=again") == (exit_code == 0)
    expect run_command("--min-parts 5 parts.csv") == piped
  })
}

// Rewrites a file of these rows just before each of the run's file operations in turn.
fn expect_no_mix_of_versions(rows: Str) {
  before = "machine,result,note\n{rows}"
  after = before.replace("M1", "M3") + "M2,pass,x\n"
  with_tool(text: before, scene: () => {
    reports = [before, after].map(text => run_command("", input: text))
    operation = each(1..=30)
    (result, rewrite) = sim.pause_at_file_operation(
      operation,
      1m,
      () => run_command("parts.csv"),
      _ => write_file("parts.csv", after),
    )

    if operation == 30 { expect rewrite is none }  // So no operation was left out.
    expect reports.has(result)
  })
}

test "a large file that's rewritten during a run isn't read as a mix of both" with scenarios {
  set_time_limit(120s)
  expect_no_mix_of_versions("M1,fail,{"x".repeat(20)}\nM2,pass,{"x".repeat(20)}\n".repeat(5000))
}

// The first is small, and the second has too few rows in its head to be read in pieces.
test "nor is a file that's read whole" with scenarios {
  set_time_limit(120s)
  expect_no_mix_of_versions("M1,fail,{"x".repeat(each(1, 20_000))}\nM2,pass,\n".repeat(30))
}

// The first parts alternate between two lots in runs of 100, and every tenth of L1's fails. The
// later ones have so many lots that their chunks are crowded.
fn report_on_lots(early_count: Size, later_row: fn(Size) -> Text) -> Text {
  var text = "lot,result\n"
  for part in 0..early_count {
    lot = part / 100 % 2
    text.add("L{lot},{if lot == 1 and part % 10 == 0 { "fail" } else { "pass" }}\n")
  }

  for part in early_count..100_000 { text.add(later_row(part)) }
  goal = Goal { minimum: Minimum { parts: 30, failures: 5 }, max_size: 4, places: 10 }
  analyze(text, Layout {}, goal)
}

test "a lot is counted in crowded chunks, even if it only fails in others" {
  lines = report_on_lots(25_000, part => "L{if part % 100 == 0 { 1 } else { part }},pass\n").lines()
  expect lines[2] == "1. lot=L1" and lines.size == 8
  expect lines[5..].map(printed_counts) == [(1250, 13_250), (0, 86_750), (0, 86_750)]
}

test "lots that are too rare to search don't add up to a finding" {
  output = report_on_lots(50_000, part => "L{part},{if part % 5 == 0 { "fail" } else { "pass" }}\n")
  expect output.starts_with("100,000 parts, 12,500 failed (12.50%)\n\nNo combination ")
}
