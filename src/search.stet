// Explores combinations depth first among the failed parts. Each step intersects the failures that
// are selected so far with one more column, and a branch is abandoned as soon as it has too few.
//
// The combinations that remain are counted among all the parts, many at a time, and each is dropped
// once it has too many parts to take a place. Scouting sets the cutoff for that beforehand.
//
// A combination is explored from its rarest circumstance. Those branches are divided into jobs that
// share nothing, so jobs run on all cores, and the findings are the same on any number of them.
import parallel
import ./chance { Breadth }
import ./counts { Counts, Minimum }
import ./cutoff { Cutoff }
import ./failures { Failures, Step }
import ./index { Index }
import ./planes { no_bits }
import ./ranking { Finding, Places, Ranking, qualifies }
import ./redundancy { are_simplest, offer_unless_redundant }
import ./scouting
import ./tally { Branch, Query, Term }

pub type CombinationSize = Int where 1 <= it <= 4

pub data Goal {
  minimum: Minimum,
  max_size: CombinationSize,
  places: Places,
  demotes_chance: Bool = false,  // Findings that could be chance come after all the others.
  // A job counts its combinations once it has this many. It only affects time and memory.
  batch_size: Size = 1 << 17,
}

pub fn Goal.breadth(self, index: Index) -> Breadth {
  Breadth { attribute_count: index.attributes.size, max_size: @max_size }
}

fn Goal.ranking(self, index: Index) -> Ranking {
  Ranking(index.total, @minimum, @places, if @demotes_chance { @breadth(index) } else { none })
}

const min_job_count = 12  // If there are fewer attributes, each has several jobs.

// Returns the strongest combinations, in order.
pub fn strongest(index: Index, goal: Goal) -> List<Finding> {
  claim every finding in result { qualifies(finding.counts, goal.minimum, index.total) }
  claim result.size <= goal.places
  claim are_simplest(index, result)

  var ranking = goal.ranking(index)
  ranking.merge(search_all(index, goal))
  ranking.finish()
}

// Returns a ranking of single circumstances, and one for each job's longer combinations.
fn search_all(index: Index, goal: Goal) -> List<Ranking> {
  claim every ranking in result { are_simplest(index, ranking.findings) }

  var singles = goal.ranking(index)
  offer_unless_redundant(index, edit singles, scouting.singles(index, singles))
  if goal.max_size == 1 { return [singles] }

  empty = scouting.scout(index, singles, goal.max_size).branch()
  (order, cutoff) = (Order(index), Cutoff(empty))
  var rankings = parallel.map(jobs(index, order, cutoff), firsts => {
    Job { index, order, goal, ranking: copy empty, cutoff: copy cutoff }.run(firsts)
  })

  rankings.push(singles)
  rankings.push(empty)  // Its floor has to be checked even if it ruled out every job.
  rankings
}

// `ranks` puts the circumstances in order from the rarest, counting from 1. One that every part has
// gets 0, and is never explored, since anything with it has a simpler twin without it.
type Order {
  ranks: List<Size>,
  last_ranks: List<Size>,  // the highest of each attribute
  attributes: List<Size>,  // those with the most values first
}

fn Order.new(index: Index) -> Order {
  var by_size = List.filled_by(index.circumstances.size, circumstance => circumstance)
  by_size.sort_by_int(circumstance => index.circumstances[circumstance].counts.parts())

  var ranks = List<Size>.filled(by_size.size, 0)
  var last_ranks = List<Size>.filled(index.attributes.size, 0)
  for i, circumstance in by_size {
    found = index.circumstances[circumstance]
    if found.counts == index.total { continue }
    ranks[circumstance] = i + 1
    last_ranks[found.attribute] = i + 1
  }

  attributes = List<Size>
    .filled_by(index.attributes.size, attribute => attribute)
    .sorted_by(attribute => -index.attributes[attribute].circumstance_count)
  Order { ranks, last_ranks, attributes }
}

// Lists each job's first circumstances. They're of one attribute, so they can be counted together.
fn jobs(index: Index, order: Order, cutoff: Cutoff) -> List<List<Size>> {
  var all = List<List<Size>>()
  for position in order.attributes {
    attribute = index.attributes[position]
    firsts = List<Size>
      .filled_by(attribute.circumstance_count, i => attribute.first + i)
      .filter(first => {
        order.ranks[first] > 0 and index.circumstances[first].counts.failed >= cutoff.min_failures
      })

    job_count = min(min_job_count.ceil_div(index.attributes.size), firsts.size)
    for job in 0..job_count {
      all.push(copy firsts[firsts.size * job / job_count..firsts.size * (job + 1) / job_count])
    }
  }

  all
}

// `pending` has the combinations that have enough failures and haven't been counted yet. Each is
// tagged with its failures.
type Job {
  index: read Index,
  order: read Order,
  goal: Goal,
  ranking: Ranking,
  cutoff: Cutoff,
  pending: List<Branch> = [],
  pending_count: Size = 0,
}
  claim are_simplest(@index, @ranking.findings)

fn Job.run(take self, firsts: [Size]) -> Ranking {
  claim are_simplest(old @index, result.findings)

  var failures = Failures()
  for first in firsts { @explore(first, edit failures) }
  @count_pending()
  @ranking
}

fn Job.explore(edit self, first: Size, edit failures: Failures) {
  if @index.circumstances[first].counts.failed < @cutoff.min_failures { return }

  rank = @order.ranks[first]
  failures.start(@index.failures[first].parts.list())
  for position in @order.attributes {
    is_own = position == @index.circumstances[first].attribute
    if is_own or @order.last_ranks[position] <= rank { continue }
    failures.add_steps(position, @index.attributes[position], @cutoff.min_failures, other => {
      @order.ranks[other] > rank
    })
  }

  // A step that leaves too few failures isn't tried again further down.
  var thirds = List<Step>(), fourths = List<Step>()
  var shared = List.filled(failures.length, no_bits)
  @pending.push(Branch(Term(first)))
  for i, second in failures.steps {
    @add_pending(second, second, second)
    if @goal.max_size == 2 { continue }

    pair = failures.column(second)
    failures.keep_viable(edit thirds, pair, steps_after(failures.steps, i), @cutoff.min_failures)
    for j, third in thirds {
      @add_pending(second, third, third)
      candidates = steps_after(thirds, j)
      if @goal.max_size == 3 or candidates.is_empty() { continue }

      _ = planes.intersect(edit shared, pair, failures.column(third))
      failures.keep_viable(edit fourths, shared, candidates, @cutoff.min_failures)
      for fourth in fourths { @add_pending(second, third, fourth) }
    }
  }

  @pending[@pending.size - 1].queries.shrink_to_fit()
}

// Skips the rest of a step's own attribute, since no part has two values of one.
inline fn steps_after(steps: [Step], i: Size) -> [Step] {
  rest = steps[i..]
  rest[rest.partition_point(step => step.attribute == steps[i].attribute)..]
}

// Adds a combination to the branch that's being explored. A short one repeats its last step.
inline fn Job.add_pending(edit self, second: Step, third: Step, last: Step) {
  if @pending_count >= @goal.batch_size {
    first = @pending[@pending.size - 1].first
    @count_pending()
    @pending.push(Branch(first))
  }

  others = [second.circumstance, third.circumstance, last.circumstance, last.circumstance]
  room = last.failed + @cutoff.passed_limit(last.failed)
  @pending[@pending.size - 1].queries.push(Query { others, tag: last.failed, room })
  @pending_count += 1
}

fn Job.count_pending(edit self) {
  @index.table.count_while_room(edit @pending)
  var findings = List<Finding>()
  for branch in @pending {
    for query in branch.queries {
      counts = Counts { failed: query.tag, passed: @cutoff.passed_limit(query.tag) - query.room }
      if not @ranking.admits(counts) { continue }

      var combination = (query.others.list() + [branch.first]).map(term => Size(term)).sorted()
      combination.dedup()
      findings.push(@ranking.weigh(combination, counts))
    }
  }

  @pending.clear()
  floor = @ranking.floor
  offer_unless_redundant(@index, edit @ranking, findings)
  if @pending_count >= @goal.batch_size and @ranking.floor != floor { @cutoff = Cutoff(@ranking) }
  @pending_count = 0
}
