// Explores combinations depth first. Each step intersects the parts that are selected so far with
// one more column, and a branch is abandoned as soon as it has too few failures or too few parts.
//
// There's a round for each size of combination, smallest first. The early rounds are cheap, and
// what they find sets a cutoff that saves most of the work in the later ones.
//
// Each first circumstance starts a branch that shares nothing with the others, so branches run on
// all cores, and the findings are the same on any number of them.
import parallel
import ./counts { Counts, Minimum }
import ./cutoff { Cutoff }
import ./index { Columns, Group, Index, counts_of, empty_group, group_of, intersect }
import ./ranking { Finding, Places, Ranking, qualifies }
import ./redundancy { has_simpler_twin }

pub type CombinationSize = Int where 1 <= it <= 4

pub data Goal { minimum: Minimum, max_size: CombinationSize, places: Places }

// Returns the strongest combinations, in order.
pub fn strongest(index: Index, goal: Goal) -> List<Finding> {
  claim every finding in result { qualifies(finding.counts, goal.minimum, index.total) }
  claim result.size <= goal.places

  var ranking = Ranking(index.total, goal.minimum, goal.places)
  steps = first_steps(index)
  for size in 1..=goal.max_size {
    round = Round { index, size, cutoff: Cutoff(ranking) }
    branches = parallel.filled_by(steps.size, i => {
      round.search_from(steps[i], steps_after(steps, i), ranking.branch())
    })

    ranking.merge(branches)
  }

  ranking.finish()
}

// A circumstance that can be added to a combination, and the failures that are left if it is.
type Step { circumstance: Size, attribute: Size, failed: Size }

// Attributes with many values go first. They select few parts, which makes each later step cheap.
fn first_steps(index: Index) -> List<Step> {
  var steps = List<Step>(), value_counts = List.filled(index.attributes.size, 0)
  for circumstance, found in index.circumstances {
    steps.push(Step { circumstance, attribute: found.attribute, failed: found.counts.failed })
    value_counts[found.attribute] += 1
  }

  steps.sorted_by(step => (-value_counts[step.attribute], step.attribute))
}

// Skips the rest of a step's own attribute, since no part has two values of one.
fn steps_after(steps: [Step], i: Size) -> [Step] {
  rest = steps[i..]
  rest[rest.partition_point(step => step.attribute == steps[i].attribute)..]
}

// The search for combinations of exactly `size` circumstances.
type Round { index: read Index, size: CombinationSize, cutoff: Cutoff }

// `path` is the combination that's being explored, in the order of its steps.
type Branch { path: List<Size>, ranking: Ranking }

fn Round.search_from(self, first: Step, candidates: [Step], take ranking: Ranking) -> Ranking {
  circumstance = @index.circumstances[first.circumstance]
  var branch = Branch { path: [], ranking }
  if @size == 1 {
    @offer(edit branch, first, circumstance.counts)
  } else if first.failed >= @cutoff.min_failures {
    branch.path.push(first.circumstance)
    @explore(edit branch, group_of(circumstance.columns), circumstance.counts, candidates)
  }

  branch.ranking
}

// Extends the branch's path, whose parts are `group`, by each of the candidates.
fn Round.explore(self, edit branch: Branch, group: Group, counts: Counts, candidates: [Step]) {
  steps = @viable_steps(group, candidates)
  if branch.path.size + 1 == @size {
    for step in steps { @take_last_step(edit branch, group, step) }
    return
  }

  var narrowed = empty_group()
  for i, step in steps {
    later_steps = steps_after(steps, i)
    if later_steps.is_empty() { break }

    intersect(edit narrowed, group, @columns(step))
    narrowed_counts = counts_of(narrowed)
    if not narrowed_counts.meets(branch.ranking.minimum) { continue }

    // If a step rules out no part, everything below it has a simpler twin without it.
    if narrowed_counts == counts { continue }

    branch.path.push(step.circumstance)
    @explore(edit branch, narrowed, narrowed_counts, later_steps)
    branch.path.pop()
  }
}

// Keeps the candidates that leave enough failures. The others aren't tried again further down.
fn Round.viable_steps(self, group: Group, candidates: [Step]) -> List<Step> {
  var steps = List<Step>()
  for step in candidates {
    failed = group.failed.count_shared(@columns(step).failed)
    if failed >= @cutoff.min_failures { steps.push(Step { ..step, failed }) }
  }

  steps
}

// The last intersection is only counted, and isn't stored.
fn Round.take_last_step(self, edit branch: Branch, group: Group, step: Step) {
  limit = @cutoff.passed_limit(step.failed)
  passed = group.passed.count_shared_below(@columns(step).passed, limit) else return
  @offer(edit branch, step, Counts { failed: step.failed, passed })
}

fn Round.offer(self, edit branch: Branch, last: Step, counts: Counts) {
  if not branch.ranking.admits(counts) { return }
  combination = (branch.path + [last.circumstance]).sorted()
  if not has_simpler_twin(@index, combination) { branch.ranking.offer(combination, counts) }
}

fn Round.columns(self, step: Step) -> read Columns {
  @index.circumstances[step.circumstance].columns
}
