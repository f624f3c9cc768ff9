// Writes the findings for a person to read.
import parallel
import printf { replace_control_chars }
import unicode
import ./causes { Breakdown, Cause, excess }
import ./chance { could_be_luck }
import ./comparisons { count_differing }
import ./counts { Counts }
import ./goal { Goal }
import ./index { Index }
import ./lines { Joined }
import ./ranking { Combination, Finding }
import ./sheet { Choice }

pub fn write(index: Index, choices: [Choice], findings: [Finding], goal: Goal) -> Text {
  // Whatever the search did, no report is written with counts that aren't the parts' own.
  claim every finding in findings { index.are_direct_counts(finding.combination, finding.counts) }

  var report = summary(index, choices)
  differing = count_differing(index, findings)
  descriptions = parallel.filled_by(findings.size, i => describe(index, findings[i], differing[i]))
  for i, finding in findings {
    report.add("\n{i + 1}. {descriptions[i]}")
    if could_be_luck(finding.counts, index.total, goal.breadth(index)) {
      report.add("   In a search this wide, this could be chance.\n")
    }
  }

  if findings.is_empty() {
    parts = count_of(goal.minimum.parts, "part")
    failures = count_of(goal.minimum.failures, "failure")
    report.add("\nNo combination with at least {parts} and {failures} ")
    report.add("fails more often than the other parts.\n")
  }

  report
}

pub fn write_causes(index: Index, choices: [Choice], breakdown: Breakdown) -> Text {
  var report = summary(index, choices)
  for i, cause in breakdown.causes {
    report.add("\n{i + 1}. {describe_cause(index, cause, i == 0)}")
  }

  var rows: List<List<Text>> = [["", "failed", "parts", "rate", "excess"]]
  for i, cause in breakdown.causes {
    counts = cause.finding.counts
    rows.push(row("cause {i + 1}", counts) + [excess(counts, breakdown.unexplained).with_commas()])
  }

  rows.push(row("unexplained", breakdown.unexplained) + ["-"])
  report.add("\nWhere the failures are\n{tabulate(rows)}")
  report + match breakdown.ending {
    :reached_top => "Stopped at --top {breakdown.causes.size}.\n"
    :no_finding => "Stopped, as no finding is left.\n"
    :could_be_chance(last) => "Stopped at {title(index, last)}, which could be chance.\n"
  }
}

pub fn write_warning(joined: Joined) -> Text {
  (lines, rows) = (count_of(joined.line_count, "line"), count_of(joined.row_count, "row"))
  "warning: quotes join {lines} into {rows}, first at line {joined.first_line}"
}

fn summary(index: Index, choices: [Choice]) -> Text {
  total = index.total
  var text = "{count_of(total.parts(), "part")}, {total.failed.with_commas()} failed"
  text.add(if total.parts() > 0 { " ({percent(total)})\n" } else { "\n" })
  if not choices.is_empty() {
    chosen = title_of(choices.map(choice => (choice.name[..], choice.value[..])))
    text.add("Only {chosen}: {count_of(index.skipped, "other part")} skipped\n")
  }

  if index.without_result > 0 {
    text.add("Left out: {count_of(index.without_result, "part")} with no result\n")
  }

  for attribute in index.attributes {
    missing = attribute.missing
    if missing == 0 { continue }
    name = replace_control_chars(attribute.name)
    text.add("Missing {name}: {count_of(missing, "part")}\n")
  }

  text
}

fn describe(index: Index, finding: Finding, differing: [Counts]) -> Text {
  others = index.total.minus(finding.counts)
  rows = comparison_rows(index, finding, differing, others)
  "{title(index, finding.combination)}\n{strength_line(finding, others)}{tabulate(rows)}"
}

fn describe_cause(index: Index, cause: Cause, is_first: Bool) -> Text {
  (finding, others) = (cause.finding, cause.among.minus(cause.finding.counts))
  var text = "{title(index, finding.combination)}\n"
  var rows = comparison_rows(index, finding, cause.differing, others)
  if not is_first {
    text.add("   among the {count_of(cause.among.parts(), "part")} that earlier causes leave\n")
    rows.push(row("shared with earlier causes", cause.shared))
  }

  text.add(strength_line(finding, others) + tabulate(rows))
  for twin in cause.twins { text.add("   Same parts: {title(index, twin)}\n") }
  text
}

fn strength_line(finding: Finding, others: Counts) -> Text {
  "   strength {finding.standing.strength.to_fixed(1)}, {contrast(finding.counts, others)}\n"
}

fn comparison_rows(
  index: Index,
  finding: Finding,
  differing: [Counts],
  others: Counts,
) -> List<List<Text>> {
  var rows: List<List<Text>> = [["", "failed", "parts", "rate"], row("these parts", finding.counts)]
  for i, changed in finding.combination {
    name = index.attributes[index.circumstances[changed].attribute].name
    rows.push(row("with another {name}", differing[i]))
  }

  rows.push(row("all other parts", others))
  rows
}

fn tabulate(rows: [List<Text>]) -> Text {
  var text = ""
  for line in unicode.format_table(rows, [:left, :right, :right, :right, :right]).lines() {
    text.add("   {line}\n")
  }

  text
}

fn title(index: Index, combination: Combination) -> Text {
  title_of(combination.map(position => {
    circumstance = index.circumstances[position]
    (index.attributes[circumstance.attribute].name[..], circumstance.value[..])
  }))
}

fn title_of(pairs: [(Str, Str)]) -> Text {
  replace_control_chars(pairs.map(((name, value)) => "{name}={value}").join(" + "))
}

fn contrast(group: Counts, others: Counts) -> Text {
  if others.failed == 0 { return "and no other part failed" }
  "{(rate(group) / rate(others)).to_fixed(2)} times the failure rate of all other parts"
}

fn row(label: Str, counts: Counts) -> List<Text> {
  [label, counts.failed.with_commas(), counts.parts().with_commas(), percent(counts)]
}

fn rate(counts: Counts) -> F64 { F64(counts.failed) / F64(counts.parts()) }

// A small rate gets more places, so that a few failures in a million don't read as none.
fn percent(counts: Counts) -> Text {
  if counts.parts() == 0 { return "-" }
  if counts.failed == 0 { return "0.00%" }

  one_in = u64((counts.parts() - 1) / counts.failed)
  places = if one_in < 1000 { 2 } else { one_in.ilog10() }
  "{(100.0 * rate(counts)).to_fixed(places)}%"
}

fn count_of(count: Int, noun: Str) -> Text {
  "{count.with_commas()} {noun}{if count == 1 { "" } else { "s" }}"
}

test "a rate keeps two significant digits, however small it is" {
  expect percent(Counts { failed: 1, passed: 2 }) == "33.33%"
  expect percent(Counts { failed: 1, passed: 999 }) == "0.10%"
  expect percent(Counts { failed: 3, passed: 999_997 }) == "0.00030%"
  expect percent(Counts { failed: 0, passed: 5 }) == "0.00%"
  expect percent(Counts {}) == "-"
}
