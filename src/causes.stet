// Tells separate causes apart. Each is the strongest finding with no warning about chance, among
// the parts that the earlier ones leave.
import ./chance { could_be_luck }
import ./comparisons { count_differing, has_rest }
import ./counts { Counts }
import ./goal { Goal }
import ./index { Index }
import ./ranking { Combination, Finding, qualifies }
import ./redundancy { equal_twins }
import ./search

// All but `shared` go by the parts that the earlier causes leave.
pub data Cause {
  finding: Finding,
  among: Counts,             // all of those parts
  differing: List<Counts>,   // the comparison for each of its circumstances
  twins: List<Combination>,  // the others that are as short, and select the same parts
  shared: Counts,            // the parts that match it, but were already set aside
}

pub type Ending = reached_top | no_finding | could_be_chance(Combination)

pub data Breakdown { causes: List<Cause>, unexplained: Counts, ending: Ending }

// Finds up to `goal.places` causes.
pub fn find(whole: Index, goal: Goal) -> Breakdown {
  // No part is lost from the last table, and none is in it twice.
  claim result.causes.sum(cause => cause.finding.counts.failed) + result.unexplained.failed
    == whole.total.failed
  claim result.causes.sum(cause => cause.finding.counts.passed) + result.unexplained.passed
    == whole.total.passed

  claim every i, cause in result.causes {
    result.causes[..i].sum(earlier => earlier.finding.counts.failed) + cause.among.failed
        == whole.total.failed
      and result.causes[..i].sum(earlier => earlier.finding.counts.passed) + cause.among.passed
        == whole.total.passed
  }

  claim every cause in result.causes { qualifies(cause.finding.counts, goal.minimum, cause.among) }
  claim every cause in result.causes {
    not could_be_luck(cause.finding.counts, cause.among, goal.breadth(whole))
  }

  claim every cause in result.causes {
    has_rest(whole, cause.finding.combination, cause.finding.counts, cause.shared)
  }

  claim result.causes.size <= goal.places
    and (result.ending is :reached_top) == (result.causes.size == goal.places)

  var left = copy whole, causes = List<Cause>(), ending = Ending.reached_top
  while causes.size < goal.places {
    findings =
      search.top_findings(left, Goal { ..goal, places: 1 }, :chance_last(goal.breadth(whole)))
    if findings.is_empty() {
      ending = :no_finding
      break
    }

    (finding, differing) = (findings[0], count_differing(left, findings)[0])
    if could_be_luck(finding.counts, left.total, goal.breadth(whole)) {
      ending = :could_be_chance(finding.combination)
      break
    }

    shared = whole.count([finding.combination])[0].minus(finding.counts)
    twins = equal_twins(left, finding)
    causes.push(Cause { finding, among: left.total, differing, twins, shared })
    left.set_aside(finding.combination)
  }

  Breakdown { causes, unexplained: left.total, ending }
}

// Returns a cause's failures, less those that its parts would have at the unexplained rate. It's
// rounded to the nearest whole number, and a half goes up.
pub fn excess(cause: Counts, unexplained: Counts) -> Int {
  // A cause always leaves some parts, since it fails more often than they do.
  require unexplained.parts() > 0

  // It's less than a half below the exact figure, and at most a half above.
  spec error = (result - cause.failed) * unexplained.parts() + cause.parts() * unexplained.failed
  claim -unexplained.parts() < 2 * error <= unexplained.parts()

  // A fix is never said to save more failures than there are.
  claim result <= cause.failed

  parts = i128(unexplained.parts())
  scaled = i128(cause.failed) * parts - i128(cause.parts()) * unexplained.failed
  Int((2 * scaled + parts).floor_div(2 * parts))
}
