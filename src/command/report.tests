// What the ordinary report says, and how it's written.
import random
import sim
import tasks
import server/scenarios { CommandResult, run_command, start_command }
import /src/counts { Minimum }
import /src/goal { Goal }
import /src/index { index_of }
import /src/main {
  analyze, expect_report, no_findings, printed_counts, sample, titles, warning, with_tool,
}
import /src/model { Factory }
import /src/report
import /src/search
import /src/sheet { Layout }

const sample_report = """
  122 parts, 23 failed (18.85%)
  Left out: 1 part with no result
  Missing shift: 2 parts

  1. machine=M1 + shift=night
     strength 53.5, 20.44 times the failure rate of all other parts
                           failed  parts    rate
     these parts               20     30  66.67%
     with another machine       1     50   2.00%
     with another shift         0     40   0.00%
     all other parts            3     92   3.26%

  """

test "it reports on a file or on standard input" with scenarios {
  with_tool(() => {
    expect run_command("--top 1 parts.csv") == CommandResult { stdout: sample_report }
    expect run_command("--top 1", input: sample) == CommandResult { stdout: sample_report }
    expect run_command("--top 1 -", input: sample) == CommandResult { stdout: sample_report }
  })
}

test "a small rate gets more places, and a large count gets commas" with scenarios {
  text = "m\tresult\n"
    + "A\tfail\n".repeat(6)
    + "A\tpass\n".repeat(34)
    + "B\tfail\n"
    + "B\tpass\n".repeat(1299)
  expected = """
    1,340 parts, 7 failed (0.52%)

    1. m=A
       strength 37.4, 195.00 times the failure rate of all other parts
                        failed  parts    rate
       these parts           6     40  15.00%
       with another m        1  1,300  0.077%
       all other parts       1  1,300  0.077%

    """
  expect_report("", text, expected)
}

test "a pair isn't listed if one lot has just its parts" with scenarios {
  text = "machine,shift,lot,result\n"
    + "M1,day,L8,pass\n".repeat(10)
    + "M1,night,L7,fail\n".repeat(8)
    + "M1,night,L7,pass\n".repeat(2)
    + "M2,day,L8,fail\n"
    + "M2,day,L8,pass\n".repeat(9)
    + "M2,night,L8,pass\n".repeat(10)
  expected = """
    40 parts, 9 failed (22.50%)

    1. lot=L7
       strength 23.9, 24.00 times the failure rate of all other parts
                         failed  parts    rate
       these parts            8     10  80.00%
       with another lot       1     30   3.33%
       all other parts        1     30   3.33%

    2. machine=M1
       strength 7.8, 8.00 times the failure rate of all other parts
                             failed  parts    rate
       these parts                8     20  40.00%
       with another machine       1     20   5.00%
       all other parts            1     20   5.00%
       In a search this wide, this could be chance.

    3. shift=night
       strength 7.8, 8.00 times the failure rate of all other parts
                           failed  parts    rate
       these parts              8     20  40.00%
       with another shift       1     20   5.00%
       all other parts          1     20   5.00%
       In a search this wide, this could be chance.

    """
  expect_report("--min-parts 5", text, expected)
}

test "a cause that takes four circumstances shows nothing at --max-size 3" with scenarios {
  var text = "machine,shift,lot,tool,result\n"
  for n in 0..16 {
    shift = if n / 4 % 2 == 0 { "day" } else { "night" }
    result = if u8(n).count_ones() % 2 == 0 { "fail" } else { "pass" }
    text.add("M{1 + n / 8},{shift},L{1 + n / 2 % 2},T{1 + n % 2},{result}\n".repeat(5))
  }

  expected = """
    80 parts, 40 failed (50.00%)

    1. machine=M1 + shift=day + lot=L1 + tool=T1
       strength 7.3, 2.14 times the failure rate of all other parts
                             failed  parts     rate
       these parts                5      5  100.00%
       with another machine       0      5    0.00%
       with another shift         0      5    0.00%
       with another lot           0      5    0.00%
       with another tool          0      5    0.00%
       all other parts           35     75   46.67%
       In a search this wide, this could be chance.

    2. machine=M1 + shift=day + lot=L2 + tool=T2
       strength 7.3, 2.14 times the failure rate of all other parts
                             failed  parts     rate
       these parts                5      5  100.00%
       with another machine       0      5    0.00%
       with another shift         0      5    0.00%
       with another lot           0      5    0.00%
       with another tool          0      5    0.00%
       all other parts           35     75   46.67%
       In a search this wide, this could be chance.

    """
  nothing = "80 parts, 40 failed (50.00%)\n" + no_findings("5 parts and 5 failures")
  (option, output) = each(("--top 2", expected), ("--max-size 3", nothing))
  expect_report("--min-parts 5 {option}", text, output)
}

test "every printed count is a direct count of the parts" (factory: Factory) {
  parts = factory.parts()
  conditions = Map.of(model.findings(parts, 1, 1, 4), found => {
    (model.describe(found.conditions), found.conditions)
  })

  goal = Goal { minimum: Minimum { parts: 1, failures: 1 }, max_size: 4, places: 40 }
  output = analyze(model.csv_of(parts), Layout {}, goal)
  sections = output.split_text("\n\n").filter(section => section.contains("these parts"))
  expect sections.size == min(conditions.size, goal.places)
  for section in sections {
    lines = section.lines().filter(line => not line.ends_with("this could be chance."))
    title = lines[0].cut_text(". ").1 else panic("a finding is numbered")
    expect lines[3..].map(printed_counts) == model.comparisons(parts, conditions[title])
  }
}

test "a finding that the search miscounted is never printed" {
  goal = Goal { minimum: Minimum { parts: 1, failures: 1 }, max_size: 4, places: 3 }
  index = index_of(sample, chunk_count: 1)
  var findings = search.top_findings(index, goal)
  edit counts = findings[each(0..3)].counts
  if each(true, false) { counts.failed -= 1 } else { counts.passed -= 1 }

  sim.allow_panics(1)
  output = tasks.isolated(() => report.write(index, [], findings, goal)) catch _ { "stopped" }
  expect output == "stopped"
}

test "when defects strike at random, each finding says that it could be chance" {
  var rng = random.new(each(1, 2, 3)), text = "a,b,c,result\n"
  for _ in 0..2000 {
    result = if rng.below(10) == 0 { "fail" } else { "pass" }
    text.add("{rng.below(6)},{rng.below(3)},{rng.below(4)},{result}\n")
  }

  goal = Goal { minimum: Minimum { parts: 20, failures: 5 }, max_size: 4, places: 10 }
  expect analyze(text, Layout {}, goal).count("could be chance") == 10
}

test "it says when there's nothing to report" with scenarios {
  with_tool(() => {
    expect run_command("", input: "a,result\n")
      == CommandResult { stdout: "0 parts, 0 failed\n" + no_findings() }
  })
}

test "a cell can't send control characters to the terminal" with scenarios {
  input = "a,result\n\"\u{1b}[2J\nx\",fail\ny,pass\n"
  stderr = warning("2 lines into 1 row, first at line 2")
  with_tool(() => {
    expect titles("--min-parts 1 --min-failures 1", input, stderr) == ["a=\u{fffd}[2J\u{fffd}x"]
  })
}

test "a reader that goes away ends the tool with 141" with scenarios {
  with_tool(() => {
    process = start_command("parts.csv")
    process.close_output()
    expect process.wait_for_exit(1m) == 141
  })
}

// The first parts alternate between two lots in runs of 100, and every tenth of L1's fails. The
// later ones have so many lots that their chunks are crowded.
fn report_on_lots(early_count: Size, later_row: fn(Size) -> Text) -> Text {
  var text = "lot,result\n"
  for part in 0..early_count {
    lot = part / 100 % 2
    text.add("L{lot},{if lot == 1 and part % 10 == 0 { "fail" } else { "pass" }}\n")
  }

  for part in early_count..100_000 { text.add(later_row(part)) }
  goal = Goal { minimum: Minimum { parts: 30, failures: 5 }, max_size: 4, places: 10 }
  analyze(text, Layout {}, goal)
}

test "a lot is counted in crowded chunks, even if it only fails in others" {
  lines = report_on_lots(25_000, part => "L{if part % 100 == 0 { 1 } else { part }},pass\n").lines()
  expect lines[2] == "1. lot=L1" and lines.size == 8
  expect lines[5..].map(printed_counts) == [(1250, 13_250), (0, 86_750), (0, 86_750)]
}

test "lots that are too rare to search don't add up to a finding" {
  output = report_on_lots(50_000, part => "L{part},{if part % 5 == 0 { "fail" } else { "pass" }}\n")
  expect output.starts_with("100,000 parts, 12,500 failed (12.50%)\n\nNo combination ")
}
