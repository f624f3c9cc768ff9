// Walks a branch depth first among its failed parts. Each step intersects the failures that are
// selected so far with one more column, and a path is abandoned as soon as it has too few.
import ./failures { Failures, Step, steps_after }
import ./planes { Vector, no_bits }
import ./tally { Term }

// A combination of `size` circumstances, which are its branch's first and these others. A short one
// repeats its last.
pub data Path { size: Size, others: [Term; 3], failed: Size }

inline fn path_of(size: Size, second: Step, third: Step, last: Step) -> Path {
  others = [second.circumstance, third.circumstance, last.circumstance]
  Path { size, others, failed: last.failed }
}

// This is all scratch space.
pub type Walker { thirds: List<Step> = [], fourths: List<Step> = [], shared: List<Vector> = [] }

pub fn Walker.new() -> Walker { Walker {} }

// Visits the pair that a second step makes, and each path that goes on from there by some of the
// candidates and has enough failures.
pub inline fn Walker.walk(
  edit self,
  failures: Failures,
  second: Step,
  candidates: [Step],
  max_size: Size,
  min_failures: Int,
  visit: fn(Path),
) {
  visit(path_of(2, second, second, second))
  if max_size == 2 { return }

  // A step that leaves too few failures isn't tried again further down.
  pair = failures.column(second)
  failures.keep_viable(edit @thirds, pair, candidates, min_failures)
  @shared.grow_to(failures.length, no_bits)
  edit triple = @shared[..failures.length]
  for i, third in @thirds {
    visit(path_of(3, second, third, third))
    later = steps_after(@thirds, i)
    if max_size == 3 or later.is_empty() { continue }

    _ = planes.intersect(edit triple, pair, failures.column(third))
    failures.keep_viable(edit @fourths, triple, later, min_failures)
    for fourth in @fourths { visit(path_of(4, second, third, fourth)) }
  }
}
