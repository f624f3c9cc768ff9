// What a group needs to have any hope of a place in a ranking.
//
// With a given number of failures, each passed part makes a group weaker. So the search can stop
// counting passed parts once there are too many, which is usually after a small share of them. The
// cutoff errs toward counting on, and the ranking makes the exact decision.
import ./counts { Counts }
import ./ranking { Ranking }

// A large limit may overshoot by one part in this many, which makes the table quick to fill.
const resolution = 1024

pub type Cutoff { pub readonly min_failures: Int, too_many_passed: List<Size> }

// Returns a number of passed parts at which a group with this many failures can't take a place.
pub fn Cutoff.passed_limit(self, failed: Size) -> Size { @too_many_passed[row_of(failed)] }

// Large numbers of failures share a row of the table, which has the limit of the largest.
inline fn row_of(failed: Size) -> Size {
  dropped_bits(failed) * resolution + (failed >> dropped_bits(failed))
}

inline fn dropped_bits(failed: Size) -> Size { u64(failed / (2 * resolution)).bit_width() }

spec fn starts_row(failed: Size) -> Bool {
  (failed >> dropped_bits(failed)) << dropped_bits(failed) == failed
}

proof fn spans_row(least: Size) {
  require starts_row(least)

  spec next = least + (1 << dropped_bits(least))
  claim every failed: Size {
    failed < least or failed >= next or row_of(failed) == row_of(least)
  }

  claim next > 1 << 56 or (starts_row(next) and row_of(next) == row_of(least) + 1)
}

// Whether a group meets the minimums, and would still seem strong enough with more failures or
// fewer passed parts. Every group that the ranking admits does, but that rests on logarithms, so
// it's only tested.
spec fn has_hope(group: Counts, ranking: Ranking) -> Bool {
  group.failed <= ranking.total.failed
    and group.passed <= ranking.total.passed
    and group.meets(ranking.minimum)
    and every better: Counts {
      if group.failed <= better.failed <= ranking.total.failed and better.passed <= group.passed {
        may_be_strong_enough(ranking, better)
      }
    }
}

spec fn is_under_limit(group: Counts, too_many_passed: [Size]) -> Bool {
  too_many_passed.get(row_of(group.failed)) is some(limit) and group.passed < limit
}

pub fn Cutoff.new(ranking: Ranking) -> Cutoff {
  // Neither limit cuts off a group that has hope.
  claim every group: Counts {
    if has_hope(group, ranking) {
      group.failed >= result.min_failures and is_under_limit(group, result.too_many_passed)
    }
  }

  var too_many_passed = List<Size>(), passed = 0, min_failures = ranking.minimum.failures
  var least = 0
  while least <= ranking.total.failed {
    invariant least >= 0
      and (least > ranking.total.failed
        or (starts_row(least) and too_many_passed.size == row_of(least)))
    invariant every group: Counts {
      if has_hope(group, ranking) {
        group.failed >= min_failures
          and (group.failed >= least or is_under_limit(group, too_many_passed))
      }
    }

    proof spans_row(least)
    row_size = 1 << dropped_bits(least)
    failed = min(least + row_size - 1, ranking.total.failed)
    least += row_size
    while passed <= ranking.total.passed
        and may_be_strong_enough(ranking, Counts { failed, passed }) {
      passed += 1 + passed / resolution
    }

    too_many_passed.push(passed)

    // Even the largest group that's strong enough may be below the minimum sample size.
    is_hopeless = passed == 0 or failed + passed - 1 < ranking.minimum.parts
    if is_hopeless { min_failures = max(min_failures, failed + 1) }
  }

  Cutoff { min_failures, too_many_passed }
}

// Whether a group would reach the floor, given the benefit of every doubt.
fn may_be_strong_enough(ranking: Ranking, counts: Counts) -> Bool {
  if not counts.is_worse_than(ranking.total) { return false }
  floor = ranking.floor else return true
  ranking.order.best_standing(counts, ranking.total).lead_over(floor.standing) >= 0.0
}
