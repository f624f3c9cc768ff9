// Counts the parts that a finding is compared with.
import ./counts { Counts }
import ./index { Index }
import ./ranking { Finding }

// For each circumstance of each finding, counts the parts that match the rest of the finding and
// have another value there. A part whose value is missing isn't known to differ, so it isn't
// counted.
//
// It also recounts each finding, since the search's own counting isn't proved.
pub fn count_differing(index: Index, findings: [Finding]) -> List<List<Counts>> {
  claim result.size == findings.size
  claim every i, finding in findings { is_counted(index, finding, result[i]) }

  var wanted = List<List<Size>>(), starts = List<Size>()
  for done, finding in findings {
    invariant starts.size == done
      and every i, start in starts { is_wanted(index, findings[i], wanted, start) }

    starts.push(wanted.size)
    wanted.push(finding.combination)
    wanted.append(finding.combination.map(changed => widen(index, finding.combination, changed)))
  }

  counts = index.count(wanted)
  var differing = List<List<Counts>>()
  for i, finding in findings {
    invariant differing.size == i
      and every j, rows in differing { is_counted(index, findings[j], rows) }

    start = starts[i]
    if counts[start] != finding.counts { panic("the search miscounted a finding") }
    wider = counts[start + 1..start + 1 + finding.combination.size]
    rows = wider.map(all => all.minus(finding.counts))
    prove every j, changed in finding.combination {
      is_widening(index, finding.combination, changed, wanted[start + 1 + j])
        and has_rest(index, wanted[start + 1 + j], finding.counts, rows[j])
    }

    differing.push(rows)
  }

  differing
}

// Lets one circumstance of a combination have any value that's known.
fn widen(index: Index, combination: [Size], changed: Size) -> List<Size> {
  claim is_widening(index, combination, changed, result)

  known = index.known(index.circumstances[changed].attribute)
  combination.map(own => if own == changed { known } else { own })
}

spec fn is_widening(index: Index, combination: [Size], changed: Size, terms: [Size]) -> Bool {
  index.circumstances.get(changed) is some(found)
    and terms.size == combination.size
    and every i, own in combination {
      terms[i] == if own == changed { index.circumstances.size + found.attribute } else { own }
    }
}

spec fn is_wanted(index: Index, finding: Finding, wanted: [List<Size>], start: Int) -> Bool {
  wanted.get(start) == finding.combination and every i, changed in finding.combination {
    wanted.get(start + 1 + i) is some(terms)
      and is_widening(index, finding.combination, changed, terms)
  }
}

// Whether a finding's counts are right, and each comparison has the rest of a widened combination.
spec fn is_counted(index: Index, finding: Finding, differing: [Counts]) -> Bool {
  index.are_direct_counts(finding.combination, finding.counts)
    and differing.size == finding.combination.size
    and every i, changed in finding.combination {
      any terms: List<Size> {
        is_widening(index, finding.combination, changed, terms)
          and has_rest(index, terms, finding.counts, differing[i])
      }
    }
}

pub spec fn has_rest(index: Index, terms: [Size], own: Counts, rest: Counts) -> Bool {
  any all: Counts {
    index.are_direct_counts(terms, all)
      and all.failed == own.failed + rest.failed
      and all.passed == own.passed + rest.passed
  }
}
