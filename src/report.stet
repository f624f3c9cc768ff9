// Writes the findings for a person to read.
import parallel
import printf { replace_control_chars }
import unicode
import ./chance { could_be_luck }
import ./counts { Counts }
import ./index { Index }
import ./ranking { Finding }
import ./search { Goal }

pub fn write(index: Index, findings: [Finding], goal: Goal) -> Text {
  // Whatever the search did, no report is written with counts that aren't the parts' own.
  claim every finding in findings { index.are_direct_counts(finding.combination, finding.counts) }

  var report = summary(index)
  differing = count_differing(index, findings)
  descriptions = parallel.filled_by(findings.size, i => describe(index, findings[i], differing[i]))
  for i, finding in findings {
    report.add("\n{i + 1}. {descriptions[i]}")
    if could_be_luck(finding.counts, index.total, index.attributes.size, goal.max_size) {
      report.add("   In a search this wide, this could be chance.\n")
    }
  }

  if findings.is_empty() {
    parts = count_of(goal.minimum.parts, "part")
    failures = count_of(goal.minimum.failures, "failure")
    report.add("\nNo combination with at least {parts} and {failures} ")
    report.add("fails more often than the other parts.\n")
  }

  report
}

fn summary(index: Index) -> Text {
  total = index.total
  var text = "{count_of(total.parts(), "part")}, {total.failed.with_commas()} failed"
  text.add(if total.parts() > 0 { " ({percent(total)})\n" } else { "\n" })
  if index.without_result > 0 {
    text.add("Left out: {count_of(index.without_result, "part")} with no result\n")
  }

  for attribute in index.attributes {
    missing = attribute.missing
    if missing == 0 { continue }
    name = replace_control_chars(attribute.name)
    text.add("Missing {name}: {count_of(missing, "part")}\n")
  }

  text
}

// For each circumstance of each finding, counts the parts that match the rest of the finding and
// have another value there. A part whose value is missing isn't known to differ, so it isn't
// counted.
//
// It also recounts each finding, since the search's own counting isn't proved.
fn count_differing(index: Index, findings: [Finding]) -> List<List<Counts>> {
  claim result.size == findings.size
  claim every i, finding in findings { is_counted(index, finding, result[i]) }

  var wanted = List<List<Size>>(), starts = List<Size>()
  for done, finding in findings {
    invariant starts.size == done
      and every i, start in starts { is_wanted(index, findings[i], wanted, start) }

    starts.push(wanted.size)
    wanted.push(finding.combination)
    wanted.append(finding.combination.map(changed => widen(index, finding.combination, changed)))
  }

  counts = index.count(wanted)
  var differing = List<List<Counts>>()
  for i, finding in findings {
    invariant differing.size == i
      and every j, rows in differing { is_counted(index, findings[j], rows) }

    start = starts[i]
    if counts[start] != finding.counts { panic("the search miscounted a finding") }
    wider = counts[start + 1..start + 1 + finding.combination.size]
    rows = wider.map(all => all.minus(finding.counts))
    prove every j, changed in finding.combination {
      is_widening(index, finding.combination, changed, wanted[start + 1 + j])
        and has_rest(index, wanted[start + 1 + j], finding.counts, rows[j])
    }

    differing.push(rows)
  }

  differing
}

// Lets one circumstance of a combination have any value that's known.
fn widen(index: Index, combination: [Size], changed: Size) -> List<Size> {
  claim is_widening(index, combination, changed, result)

  known = index.known(index.circumstances[changed].attribute)
  combination.map(own => if own == changed { known } else { own })
}

spec fn is_widening(index: Index, combination: [Size], changed: Size, terms: [Size]) -> Bool {
  index.circumstances.get(changed) is some(found)
    and terms.size == combination.size
    and every i, own in combination {
      terms[i] == if own == changed { index.circumstances.size + found.attribute } else { own }
    }
}

spec fn is_wanted(index: Index, finding: Finding, wanted: [List<Size>], start: Int) -> Bool {
  wanted.get(start) == finding.combination and every i, changed in finding.combination {
    wanted.get(start + 1 + i) is some(terms)
      and is_widening(index, finding.combination, changed, terms)
  }
}

// Whether a finding's counts are right, and each comparison has the rest of a widened combination.
spec fn is_counted(index: Index, finding: Finding, differing: [Counts]) -> Bool {
  index.are_direct_counts(finding.combination, finding.counts)
    and differing.size == finding.combination.size
    and every i, changed in finding.combination {
      any terms: List<Size> {
        is_widening(index, finding.combination, changed, terms)
          and has_rest(index, terms, finding.counts, differing[i])
      }
    }
}

spec fn has_rest(index: Index, terms: [Size], own: Counts, rest: Counts) -> Bool {
  any all: Counts {
    index.are_direct_counts(terms, all)
      and all.failed == own.failed + rest.failed
      and all.passed == own.passed + rest.passed
  }
}

fn describe(index: Index, finding: Finding, differing: [Counts]) -> Text {
  others = index.total.minus(finding.counts)
  var rows: List<List<Text>> = [["", "failed", "parts", "rate"], row("these parts", finding.counts)]
  for i, changed in finding.combination {
    name = index.attributes[index.circumstances[changed].attribute].name
    rows.push(row("with another {name}", differing[i]))
  }

  rows.push(row("all other parts", others))

  var text = "{title(index, finding)}\n"
  text.add("   strength {finding.strength.to_fixed(1)}, {contrast(finding.counts, others)}\n")
  for line in unicode.format_table(rows, [:left, :right, :right, :right]).lines() {
    text.add("   {line}\n")
  }

  text
}

fn title(index: Index, finding: Finding) -> Text {
  names = finding.combination.map(position => {
    circumstance = index.circumstances[position]
    "{index.attributes[circumstance.attribute].name}={circumstance.value}"
  })

  replace_control_chars(names.join(" + "))
}

fn contrast(group: Counts, others: Counts) -> Text {
  if others.failed == 0 { return "and no other part failed" }
  "{(rate(group) / rate(others)).to_fixed(2)} times the failure rate of all other parts"
}

fn row(label: Str, counts: Counts) -> List<Text> {
  [label, counts.failed.with_commas(), counts.parts().with_commas(), percent(counts)]
}

fn rate(counts: Counts) -> F64 { F64(counts.failed) / F64(counts.parts()) }

// A small rate gets more places, so that a few failures in a million don't read as none.
fn percent(counts: Counts) -> Text {
  if counts.parts() == 0 { return "-" }
  if counts.failed == 0 { return "0.00%" }

  one_in = u64((counts.parts() - 1) / counts.failed)
  places = if one_in < 1000 { 2 } else { one_in.ilog10() }
  "{(100.0 * rate(counts)).to_fixed(places)}%"
}

fn count_of(count: Int, noun: Str) -> Text {
  "{count.with_commas()} {noun}{if count == 1 { "" } else { "s" }}"
}

test "a rate keeps two significant digits, however small it is" {
  expect percent(Counts { failed: 1, passed: 2 }) == "33.33%"
  expect percent(Counts { failed: 1, passed: 999 }) == "0.10%"
  expect percent(Counts { failed: 3, passed: 999_997 }) == "0.00030%"
  expect percent(Counts { failed: 0, passed: 5 }) == "0.00%"
  expect percent(Counts {}) == "-"
}
