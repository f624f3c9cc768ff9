// How many parts of a group failed, and how many passed.

pub data Counts { failed: Size = 0, passed: Size = 0 }

pub fn Counts.parts(self) -> Int { @failed + @passed }

pub fn Counts.plus(self, other: Counts) -> Counts {
  Counts { failed: @failed + other.failed, passed: @passed + other.passed }
}

// The smallest group that's worth reporting.
pub data Minimum { parts: Size, failures: Size }

pub fn Counts.meets(self, minimum: Minimum) -> Bool {
  @parts() >= minimum.parts and @failed >= minimum.failures
}
