// Explores combinations depth first. Each step intersects the parts that are selected so far with
// one more column, and a branch is abandoned as soon as it has too few failures or too few parts.
//
// Each first circumstance starts a branch that shares nothing with the others, so branches run on
// all cores, and the findings are the same on any number of them.
import parallel
import ./counts { Counts, Minimum }
import ./index { Group, Index, counts_of, empty_group, group_of, intersect }
import ./ranking { Finding, Places, Ranking }
import ./redundancy { has_simpler_twin }

pub type CombinationSize = Int where 1 <= it <= 4

pub data Goal { minimum: Minimum, max_size: CombinationSize, places: Places }

// Returns the strongest combinations, in order.
pub fn strongest(index: Index, goal: Goal) -> List<Finding> {
  var ranking = Ranking(index.total, goal.minimum, goal.places)
  steps = first_steps(index)
  ranking.merge(parallel.filled_by(steps.size, i => {
    first = index.circumstances[steps[i].circumstance]
    var branch = Branch {
      size: goal.max_size,
      path: [steps[i].circumstance],
      ranking: ranking.branch(),
    }

    branch.offer(index, first.counts)
    if goal.max_size > 1 {
      branch.explore(index, group_of(first.columns), steps_after(steps, i))
    }

    branch.ranking
  }))

  ranking.finish()
}

// A circumstance that can be added to a combination, and the failures that are left if it is.
type Step { circumstance: Size, attribute: Size, failed: Size }

// Attributes with many values go first. They select few parts, which makes each later step cheap.
fn first_steps(index: Index) -> List<Step> {
  var steps = List<Step>(), value_counts = List.filled(index.attributes.size, 0)
  for circumstance, found in index.circumstances {
    steps.push(Step { circumstance, attribute: found.attribute, failed: found.counts.failed })
    value_counts[found.attribute] += 1
  }

  steps.sorted_by(step => (-value_counts[step.attribute], step.attribute))
}

// Skips the rest of a step's own attribute, since no part has two values of one.
fn steps_after(steps: [Step], i: Size) -> [Step] {
  rest = steps[i..]
  rest[rest.partition_point(step => step.attribute == steps[i].attribute)..]
}

// `path` is the combination that's being explored, in the order of its steps.
type Branch { size: CombinationSize, path: List<Size>, ranking: Ranking }

// Extends the path, whose parts are `group`, by each of the candidates.
fn Branch.explore(edit self, index: Index, group: Group, candidates: [Step]) {
  steps = @viable_steps(index, group, candidates)
  group_counts = counts_of(group)
  var narrowed = empty_group()
  for i, step in steps {
    intersect(edit narrowed, group, index.circumstances[step.circumstance].columns)
    counts = counts_of(narrowed)
    if not counts.meets(@ranking.minimum) { continue }

    // If a step rules out no part, everything below it has a simpler twin without it.
    if counts == group_counts { continue }

    @path.push(step.circumstance)
    @offer(index, counts)
    if @path.size < @size { @explore(index, narrowed, steps_after(steps, i)) }
    @path.pop()
  }
}

// Keeps the candidates that leave enough failures. The others aren't tried again further down.
fn Branch.viable_steps(self, index: Index, group: Group, candidates: [Step]) -> List<Step> {
  var steps = List<Step>()
  for step in candidates {
    failed = group.failed.count_shared(index.circumstances[step.circumstance].columns.failed)
    if failed >= @ranking.minimum.failures { steps.push(Step { ..step, failed }) }
  }

  steps
}

fn Branch.offer(edit self, index: Index, counts: Counts) {
  if @ranking.admits(counts) and not has_simpler_twin(index, @path) {
    @ranking.offer(@path.sorted(), counts)
  }
}
