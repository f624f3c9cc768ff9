// What the ordinary report says, and how it's written.
import random
import sim
import tasks
import server/scenarios { CommandResult, run_command, start_command }
import /src/counts { Minimum }
import /src/index { index_of }
import /src/main { analyze, no_findings, printed_counts, sample, titles, warning, with_tool }
import /src/model { Factory }
import /src/report
import /src/search { Goal }
import /src/sheet { Layout }

const sample_report = """
  122 parts, 23 failed (18.85%)
  Left out: 1 part with no result
  Missing shift: 2 parts

  1. machine=M1 + shift=night
     strength 53.5, 20.44 times the failure rate of all other parts
                           failed  parts    rate
     these parts               20     30  66.67%
     with another machine       1     50   2.00%
     with another shift         0     40   0.00%
     all other parts            3     92   3.26%

  """

test "it reports on a file or on standard input" with scenarios {
  with_tool(() => {
    expect run_command("--top 1 parts.csv") == CommandResult { stdout: sample_report }
    expect run_command("--top 1", input: sample) == CommandResult { stdout: sample_report }
    expect run_command("--top 1 -", input: sample) == CommandResult { stdout: sample_report }
  })
}

test "every printed count is a direct count of the parts" (factory: Factory) {
  parts = factory.parts()
  conditions = Map.of(model.findings(parts, 1, 1, 4), found => {
    (model.describe(found.conditions), found.conditions)
  })

  goal = Goal { minimum: Minimum { parts: 1, failures: 1 }, max_size: 4, places: 40 }
  output = analyze(model.csv_of(parts), Layout {}, goal)
  sections = output.split_text("\n\n").filter(section => section.contains("these parts"))
  expect sections.size == min(conditions.size, goal.places)
  for section in sections {
    lines = section.lines().filter(line => not line.ends_with("this could be chance."))
    title = lines[0].cut_text(". ").1 else panic("a finding is numbered")
    expect lines[3..].map(printed_counts) == model.comparisons(parts, conditions[title])
  }
}

test "a finding that the search miscounted is never printed" {
  goal = Goal { minimum: Minimum { parts: 1, failures: 1 }, max_size: 4, places: 3 }
  index = index_of(sample, chunk_count: 1)
  var findings = search.strongest(index, goal)
  edit counts = findings[each(0..3)].counts
  if each(true, false) { counts.failed -= 1 } else { counts.passed -= 1 }

  sim.allow_panics(1)
  output = tasks.isolated(() => report.write(index, [], findings, goal)) catch _ { "stopped" }
  expect output == "stopped"
}

test "when defects strike at random, each finding says that it could be chance" {
  var rng = random.new(each(1, 2, 3)), text = "a,b,c,result\n"
  for _ in 0..2000 {
    result = if rng.below(10) == 0 { "fail" } else { "pass" }
    text.add("{rng.below(6)},{rng.below(3)},{rng.below(4)},{result}\n")
  }

  goal = Goal { minimum: Minimum { parts: 20, failures: 5 }, max_size: 4, places: 10 }
  expect analyze(text, Layout {}, goal).count("could be chance") == 10
}

test "it says when there's nothing to report" with scenarios {
  with_tool(() => {
    expect run_command("", input: "a,result\n")
      == CommandResult { stdout: "0 parts, 0 failed\n" + no_findings() }
  })
}

test "a cell can't send control characters to the terminal" with scenarios {
  input = "a,result\n\"\u{1b}[2J\nx\",fail\ny,pass\n"
  stderr = warning("2 lines into 1 row, first at line 2")
  with_tool(() => {
    expect titles("--min-parts 1 --min-failures 1", input, stderr) == ["a=\u{fffd}[2J\u{fffd}x"]
  })
}

test "a reader that goes away ends the tool with 141" with scenarios {
  with_tool(() => {
    process = start_command("parts.csv")
    process.close_output()
    expect process.wait_for_exit(1m) == 141
  })
}

// The first parts alternate between two lots in runs of 100, and every tenth of L1's fails. The
// later ones have so many lots that their chunks are crowded.
fn report_on_lots(early_count: Size, later_row: fn(Size) -> Text) -> Text {
  var text = "lot,result\n"
  for part in 0..early_count {
    lot = part / 100 % 2
    text.add("L{lot},{if lot == 1 and part % 10 == 0 { "fail" } else { "pass" }}\n")
  }

  for part in early_count..100_000 { text.add(later_row(part)) }
  goal = Goal { minimum: Minimum { parts: 30, failures: 5 }, max_size: 4, places: 10 }
  analyze(text, Layout {}, goal)
}

test "a lot is counted in crowded chunks, even if it only fails in others" {
  lines = report_on_lots(25_000, part => "L{if part % 100 == 0 { 1 } else { part }},pass\n").lines()
  expect lines[2] == "1. lot=L1" and lines.size == 8
  expect lines[5..].map(printed_counts) == [(1250, 13_250), (0, 86_750), (0, 86_750)]
}

test "lots that are too rare to search don't add up to a finding" {
  output = report_on_lots(50_000, part => "L{part},{if part % 5 == 0 { "fail" } else { "pass" }}\n")
  expect output.starts_with("100,000 parts, 12,500 failed (12.50%)\n\nNo combination ")
}
