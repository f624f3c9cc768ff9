// Keeps the findings that come first in some order. Every finding gets into the report through
// here, so the minimum sample size holds whatever the search does.
import ./counts { Counts, Minimum, strength_tolerance }
import ./order { Order, Standing }

// Positions in the index's list of circumstances, in rising order.
pub type Combination = List<Size>

pub data Finding { combination: Combination, counts: Counts, standing: Standing }
  where 1 <= combination.size <= 4 and every j in 0..combination.size {
    every i in 0..j { combination[i] < combination[j] }
  }

pub type Places = Int where it >= 1

pub type Ranking {
  pub readonly total: Counts,
  pub readonly minimum: Minimum,
  pub readonly places: Places,
  pub readonly order: Order,
  // Every place is known to be filled by one that ranks at least this high.
  pub readonly floor: Finding? = none,
  // These are unsorted, and may be too many, until `settle`.
  pub readonly findings: List<Finding> = [],
}
  claim every finding in @findings { qualifies(finding.counts, @minimum, @total) }

// The group has the chosen sample size, and fails more often than the parts outside it.
pub spec fn qualifies(group: Counts, minimum: Minimum, total: Counts) -> Bool {
  group.failed + group.passed >= minimum.parts
    and group.failed >= minimum.failures
    and group.failed * (total.passed - group.passed) > group.passed * (total.failed - group.failed)
}

pub spec fn Ranking.holds(self, finding: Finding) -> Bool {
  any own in @findings {
    own.combination == finding.combination and own.counts == finding.counts
  }
}

pub fn Ranking.new(
  total: Counts,
  minimum: Minimum,
  places: Places,
  order: Order = :strongest_first,
) -> Ranking {
  Ranking { total, minimum, places, order }
}

// Returns an empty ranking for one branch of a search, to be merged into this one afterward.
pub fn Ranking.branch(self) -> Ranking { @empty_with_floor(@floor) }

pub fn Ranking.empty_with_floor(self, take floor: Finding?) -> Ranking {
  Ranking { total: @total, minimum: @minimum, places: @places, order: @order, floor }
}

pub fn Ranking.weigh(self, take combination: Combination, counts: Counts) -> Finding {
  Finding { combination, counts, standing: @order.standing(counts, @total) }
}

// Whether a group with these counts could take a place.
pub fn Ranking.admits(self, counts: Counts) -> Bool {
  if not counts.meets(@minimum) or not counts.is_worse_than(@total) { return false }
  floor = @floor else return true
  @reaches(counts, floor)
}

// A group that ties with the floor reaches it, even if it's rounded the other way.
fn Ranking.reaches(self, counts: Counts, floor: Finding) -> Bool {
  @order.standing(counts, @total).lead_over(floor.standing) >= -strength_tolerance(@total)
}

// A group that ties with the floor is admitted, but it may still lose the tie.
pub fn Ranking.is_too_late(self, finding: Finding) -> Bool {
  @floor is some(floor) and floor.outranks(finding, @total)
}

pub fn Ranking.offer(edit self, take combination: Combination, counts: Counts) {
  claim every finding in @findings {
    (old self).holds(finding)
      or (finding.combination == old combination and finding.counts == counts)
  }

  if not @admits(counts) { return }
  @findings.push(@weigh(combination, counts))
  if @findings.size / 2 >= @places { @settle() }
}

pub fn Ranking.offer_all(edit self, branches: [Ranking]) {
  claim every own in @findings {
    (old self).holds(own) or any source in branches { source.holds(own) }
  }

  for branch in branches {
    for finding in branch.findings { @offer(finding.combination, finding.counts) }
  }

  @settle()
}

// Takes in the last findings of a search, and checks the floor of each branch.
pub fn Ranking.merge(edit self, branches: [Ranking]) {
  claim every own in @findings {
    (old self).holds(own) or any source in branches { source.holds(own) }
  }

  @offer_all(branches)
  for branch in branches { @check_floor(branch.floor) }
}

// A search passes over whatever is below its floor. That loses nothing if every place ends up
// filled by a finding that reaches the floor, so this checks that, wherever the floor came from.
pub fn Ranking.check_floor(self, used: Finding?) {
  floor = used else return
  if not @findings.all(found => @reaches(found.counts, floor)) or @findings.size < @places {
    panic("the search had a cutoff that its findings don't justify")
  }
}

// Returns the findings that have a place, in the ranking's order.
pub fn Ranking.finish(take self) -> List<Finding> {
  claim every finding in result { qualifies(finding.counts, old @minimum, old @total) }
  claim result.size <= old @places
  claim every finding in result { (old self).holds(finding) }

  @settle()
  @findings
}

// A tie goes to the shorter combination, and then to the one whose circumstances come first.
pub fn Finding.outranks(self, other: Finding, total: Counts) -> Bool {
  gap = @standing.lead_over(other.standing)
  is_tie = gap == 0.0
    or (gap.abs() <= strength_tolerance(total) and @counts.ties_with(other.counts, total))
  if not is_tie { return gap > 0.0 }
  (@combination.size, @combination[..]) < (other.combination.size, other.combination[..])
}

// Drops the findings that have no place, and raises the floor if every place is filled.
pub fn Ranking.settle(edit self) {
  claim every finding in @findings { (old self).holds(finding) }

  @findings.sort_with((a, b) => a.outranks(b, @total))
  @findings.truncate(@places)
  if @findings.size == @places { @floor = @findings[@places - 1] }
}
