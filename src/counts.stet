// How many parts of a group failed and passed, and how strongly that ties the group to the defect.

pub data Counts { failed: Size = 0, passed: Size = 0 }

pub fn Counts.parts(self) -> Int { @failed + @passed }

pub fn Counts.plus(self, other: Counts) -> Counts {
  Counts { failed: @failed + other.failed, passed: @passed + other.passed }
}

pub fn Counts.minus(self, subset: Counts) -> Counts {
  Counts { failed: @failed - subset.failed, passed: @passed - subset.passed }
}

// The smallest group that's worth reporting.
pub data Minimum { parts: Int, failures: Int }

pub fn Counts.meets(self, minimum: Minimum) -> Bool {
  @parts() >= minimum.parts and @failed >= minimum.failures
}

// Whether the group's failure rate is above that of all the parts, which include it.
pub fn Counts.is_worse_than(self, total: Counts) -> Bool {
  i128(@failed) * total.passed > i128(@passed) * total.failed
}

// The G statistic of the group against all the other parts. It's 0 if the two fail equally often,
// and is highest for a group that has every failure and nothing else. Among groups that are worse
// than the total, it rises with each failed part and falls with each passed one.
pub fn Counts.strength(self, total: Counts) -> F64 {
  claim not (result < 0.0)

  rounded = 2.0 * (surprise(self, total) + surprise(total.minus(self), total))
  if rounded < 0.0 { 0.0 } else { rounded }
}

// Rounding moves a strength by far less than this.
pub fn strength_tolerance(total: Counts) -> F64 { 1e-12 * F64(total.parts()) }

// Whether two groups would have the same strength if nothing were rounded.
pub fn Counts.ties_with(self, other: Counts, total: Counts) -> Bool {
  likelihood_factors(self, total) == likelihood_factors(other, total)
}

// Strength rises with the likelihood of the results, if the group and the other parts each fail at
// their own rate. That's a fraction, and this returns the power of each prime in it.
fn likelihood_factors(group: Counts, total: Counts) -> Map<Int, Int> {
  var powers = Map<Int, Int>()
  for side in [group, total.minus(group)] {
    multiply(edit powers, side.failed, side.failed)
    multiply(edit powers, side.passed, side.passed)
    multiply(edit powers, side.parts(), -side.parts())
  }

  powers.retain((_, power) => power != 0)
  powers
}

fn multiply(edit powers: Map<Int, Int>, base: Int, exponent: Int) {
  var rest = base, divisor = 2
  while divisor * divisor <= rest {
    if rest % divisor == 0 {
      powers.get_or_insert(divisor, 0) += exponent
      rest /= divisor
    } else {
      divisor += 1
    }
  }

  if rest > 1 { powers.get_or_insert(rest, 0) += exponent }
}

// The log of how much likelier a group's results are at its own failure rate than at the total's.
fn surprise(group: Counts, total: Counts) -> F64 {
  share = F64(group.parts()) / F64(total.parts())
  log_ratio_term(group.failed, share * F64(total.failed))
    + log_ratio_term(group.passed, share * F64(total.passed))
}

fn log_ratio_term(observed: Size, expected: F64) -> F64 {
  if observed == 0 { 0.0 } else { F64(observed) * (F64(observed) / expected).ln() }
}

test "strength is the G statistic" {
  total = Counts { failed: 50, passed: 50 }
  expect Counts { failed: 30, passed: 10 }.strength(total).is_near(17.2609, 0.0001)
  expect Counts { failed: 50, passed: 0 }.strength(total).is_near(138.6294, 0.0001)
  expect Counts { failed: 10, passed: 10 }.strength(total).is_near(0.0, 0.0001)
}

test "groups tie only if their strengths are the same" {
  total = Counts { failed: 30, passed: 40 }
  expect Counts { failed: 30, passed: 30 }.ties_with(Counts { failed: 20, passed: 10 }, total)
  expect not Counts { failed: 30, passed: 30 }.ties_with(Counts { failed: 20, passed: 11 }, total)
}

test "a group that only equals the total's rate isn't worse" {
  total = Counts { failed: 10, passed: 90 }
  expect Counts { failed: 1, passed: 8 }.is_worse_than(total)
  expect not each(Counts { failed: 1, passed: 9 }, total, Counts {}).is_worse_than(total)
}

test "a group that's barely worse than a million parts doesn't get a negative strength" {
  total = Counts { failed: 9999, passed: 990_099 }
  expect Counts { failed: 5000, passed: 495_099 }.strength(total).to_fixed(1) == "0.0"
}
