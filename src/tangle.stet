// A branch is tangled if its circumstances hardly narrow each other down, such as the options that
// come with a model, or rare alarms that didn't go off. Millions of its combinations have enough
// failures.
//
// So its shorter combinations are counted among all the parts first. One with a circumstance that
// rules out no part isn't extended, since whatever contains it has a simpler twin too. The others'
// counts show how few parts a longer one can have, which is usually too many to take a place.
import parallel
import ./branches { Branches }
import ./failures { Failures, Step, steps_after }
import ./goal { Goal }
import ./index { Index }
import ./tally { Term, Terms }
import ./walker { Path }

// Returns their first circumstances.
pub fn tangled_branches(
  index: Index,
  goal: Goal,
  branches: Branches,
  min_failures: Int,
) -> Set<Size> {
  if goal.max_size == 2 or index.attributes.size <= goal.min_shared { return Set() }

  by_job = parallel.map(branches.by_job(min_failures), firsts => {
    var failures = Failures(), tangled = List<Size>()
    for first in firsts {
      branches.load(first, edit failures, min_failures)
      if is_tangled(failures, branches.failed(first), goal.min_shared) { tangled.push(first) }
    }

    tangled
  })

  Set.of(by_job.flatten())
}

// Whether the failures of some step nearly all share this many circumstances. It only affects time,
// so it only looks at those that are common among the branch's failures.
fn is_tangled(failures: Failures, failed: Size, min_shared: Size) -> Bool {
  common = failures.steps.filter(step => 4 * step.failed >= failed)
  if common.size < min_shared { return false }

  var shared = List<Step>()
  failures.steps.any(step => {
    failures.keep_viable(edit shared, failures.column(step), common, step.failed - step.failed / 16)
    shared.size >= min_shared
  })
}

// `parts` has the number of parts with the first circumstance and each two others that have been
// counted. A pair repeats its second.
pub type Tangle { index: read Index, first: Size, parts: Map<(Term, Term), Size> = Map() }

pub fn Tangle.new(index: Index, first: Size) -> Tangle { Tangle { index, first } }

// Counts the branch's pairs, and returns the steps that rule out some part.
pub fn Tangle.narrowing_seconds(edit self, steps: [Step]) -> List<Step> {
  all = @index.circumstances[@first].counts.parts()
  var seconds = List<Step>()
  for i, parts in @index.table.count_parts(steps.map(step => @terms_of(step, step))) {
    if parts == all { continue }
    @parts[(steps[i].circumstance, steps[i].circumstance)] = parts
    seconds.push(steps[i])
  }

  seconds
}

// Counts the triples that have enough failures. For each of the narrowing seconds, returns the
// steps that make one with fewer parts than either of its pairs.
pub fn Tangle.narrowing_thirds(
  edit self,
  failures: Failures,
  seconds: [Step],
  min_failures: Int,
) -> List<List<Step>> {
  var thirds = List.filled(seconds.size, List<Step>()), triples = List<Terms>()
  for i, second in seconds {
    pair = failures.column(second)
    failures.keep_viable(edit thirds[i], pair, steps_after(seconds, i), min_failures)
    triples.append(thirds[i].map(third => @terms_of(second, third)))
  }

  for i, parts in @index.table.count_parts(triples) {
    (a, b) = (triples[i][1], triples[i][2])
    if parts < min(@parts[(a, a)], @parts[(b, b)]) { @parts[(a, b)] = parts }
  }

  for i, second in seconds {
    thirds[i].retain(third => @parts.has((second.circumstance, third.circumstance)))
  }

  thirds
}

fn Tangle.terms_of(self, second: Step, third: Step) -> Terms {
  last = third.circumstance
  [Term(@first), second.circumstance, last, last, last]
}

// Returns a number of parts that a path of four has at least, or none if it's known to have a
// simpler twin. It has to go by narrowing seconds and thirds.
pub inline fn Tangle.least_parts(self, path: Path) -> Int? {
  [a, b, c] = path.others
  bc = try @parts.get((b, c))
  (ab, ac) = (@parts[(a, b)], @parts[(a, c)])

  // Among the parts with any one, the other two together rule out no more than they do apart.
  least = max(ab + ac - @parts[(a, a)], max(ab + bc - @parts[(b, b)], ac + bc - @parts[(c, c)]))
  if least == min(ab, min(ac, bc)) { none } else { least }
}
