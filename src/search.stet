// Walks through the combinations that have enough failures, looking only at the failed parts.
//
// The combinations that remain are counted among all the parts, many at a time, and each is dropped
// once it has too many parts to take a place. Scouting sets the cutoff for that beforehand.
//
// A combination is explored from its rarest circumstance. Those branches are divided into jobs that
// share nothing, so jobs run on all cores, and the findings are the same on any number of them.
//
// If some branches are tangled, a great many combinations may select the same parts. Then the
// search takes one size at a time, so that the shorter findings raise the cutoff and give away
// their twins.
import parallel
import ./branches { Branches }
import ./counts { Counts }
import ./cutoff { Cutoff }
import ./failures { Failures, Step, steps_after }
import ./goal { Goal }
import ./index { Index }
import ./order { Order }
import ./ranking { Finding, Ranking, qualifies }
import ./redundancy { KnownParts, are_simplest, offer_unless_redundant }
import ./scouting
import ./tally { Branch, Query, Term }
import ./tangle { Tangle, is_tangled }
import ./walker { Path, Walker }

// Returns the findings that come first in this order.
pub fn top_findings(index: Index, goal: Goal, order: Order = :strongest_first) -> List<Finding> {
  claim every finding in result { qualifies(finding.counts, goal.minimum, index.total) }
  claim result.size <= goal.places
  claim are_simplest(index, result)

  var ranking = Ranking(index.total, goal.minimum, goal.places, order)
  ranking.merge(search_all(index, goal, ranking.branch()))
  ranking.finish()
}

// Returns a ranking of single circumstances, and one for each job's longer combinations.
fn search_all(index: Index, goal: Goal, take singles: Ranking) -> List<Ranking> {
  proved require are_simplest(index, singles.findings)
  claim every ranking in result { are_simplest(index, ranking.findings) }

  offer_unless_redundant(index, edit singles, scouting.singles(index, singles))
  if goal.max_size == 1 { return [singles] }

  empty = scouting.scout(index, singles, goal.max_size).branch()
  branches = Branches(index)
  tangled = tangled_branches(index, branches, Cutoff(empty), goal)
  var rankings: List<Ranking> = [singles]
  if tangled.is_empty() {
    round = Round { shortest: 2, longest: goal.max_size, tangled, shorter: KnownParts(index, []) }
    rankings.append(search_round(index, branches, goal, round, empty))
  } else {
    for size in 2..=goal.max_size {
      leaders = leaders_of(rankings, empty)
      shorter = KnownParts(index, leaders.findings)
      round = Round { shortest: size, longest: size, tangled, shorter }
      rankings.append(search_round(index, branches, goal, round, leaders.branch()))
    }
  }

  rankings.push(empty)  // Its floor has to be checked even if it ruled out every job.
  rankings
}

// One pass over the branches, for the combinations of some sizes.
type Round { shortest: Size, longest: Size, tangled: read Set<Size>, shorter: KnownParts }

// Returns a ranking for each job.
fn search_round(
  index: Index,
  branches: Branches,
  goal: Goal,
  round: Round,
  empty: Ranking,
) -> List<Ranking> {
  proved require are_simplest(index, empty.findings)
  claim every ranking in result { are_simplest(index, ranking.findings) }

  cutoff = Cutoff(empty)
  parallel.map(branches.by_job(cutoff.min_failures), firsts => {
    Job { index, branches, goal, round, ranking: copy empty, cutoff: copy cutoff }.run(firsts)
  })
}

// Returns the strongest findings so far, of those that reach the scouts' floor.
fn leaders_of(rankings: [Ranking], scouted: Ranking) -> Ranking {
  var leaders = scouted.branch()
  for ranking in rankings {
    for finding in ranking.findings { leaders.offer(finding.combination, finding.counts) }
  }

  leaders.settle()
  leaders
}

// Returns their first circumstances.
fn tangled_branches(index: Index, branches: Branches, cutoff: Cutoff, goal: Goal) -> Set<Size> {
  if goal.max_size == 2 or index.attributes.size <= goal.min_shared { return Set() }

  by_job = parallel.map(branches.by_job(cutoff.min_failures), firsts => {
    var failures = Failures(), tangled = List<Size>()
    for first in firsts {
      branches.load(first, edit failures, cutoff.min_failures)
      if is_tangled(failures, branches.failed(first), goal.min_shared) { tangled.push(first) }
    }

    tangled
  })

  Set.of(by_job.flatten())
}

// `pending` has the combinations that have enough failures and haven't been counted yet. Each is
// tagged with its failures.
type Job {
  index: read Index,
  branches: read Branches,
  goal: Goal,
  round: read Round,
  ranking: Ranking,
  cutoff: Cutoff,
  pending: List<Branch> = [],
  pending_count: Size = 0,
}
  claim are_simplest(@index, @ranking.findings)

fn Job.run(take self, firsts: [Size]) -> Ranking {
  claim are_simplest(old @index, result.findings)

  var failures = Failures()
  for first in firsts {
    if @branches.failed(first) < @cutoff.min_failures { continue }

    @branches.load(first, edit failures, @cutoff.min_failures)
    @pending.push(Branch(Term(first)))
    if @round.shortest >= 3 and @round.tangled.has(first) {
      @explore_tangled(first, failures)
    } else {
      @explore(failures, failures.steps)
    }

    @pending[@pending.size - 1].queries.shrink_to_fit()
  }

  @count_pending()
  @ranking
}

fn Job.explore_tangled(edit self, first: Size, failures: Failures) {
  var tangle = Tangle(@index, first), walker = Walker()
  seconds = tangle.narrowing_seconds(failures.steps)
  if @round.longest == 3 { return @explore(failures, seconds) }

  for i, thirds in tangle.narrowing_thirds(failures, seconds, @cutoff.min_failures) {
    walker.walk(failures, seconds[i], thirds, 4, @cutoff.min_failures, path => {
      if path.size == 4 and tangle.least_parts(path) is some(least) and least < @room_for(path) {
        @add_pending(path)
      }
    })
  }
}

fn Job.explore(edit self, failures: Failures, seconds: [Step]) {
  var walker = Walker()
  for i, second in seconds {
    thirds = steps_after(seconds, i)
    walker.walk(failures, second, thirds, @round.longest, @cutoff.min_failures, path => {
      if path.size >= @round.shortest { @add_pending(path) }
    })
  }
}

// Returns a number of parts at which a path can't take a place.
inline fn Job.room_for(self, path: Path) -> Int { path.failed + @cutoff.passed_limit(path.failed) }

// Adds a combination to the branch that's being explored.
inline fn Job.add_pending(edit self, path: Path) {
  if @pending_count >= @goal.batch_size {
    first = @pending[@pending.size - 1].first
    @count_pending()
    @pending.push(Branch(first))
  }

  query = Query { others: path.others, tag: path.failed, room: @room_for(path) }
  @pending[@pending.size - 1].queries.push(query)
  @pending_count += 1
}

fn Job.count_pending(edit self) {
  @index.table.count_while_room(edit @pending)
  var findings = List<Finding>()
  for branch in @pending {
    for query in branch.queries {
      counts = Counts { failed: query.tag, passed: @cutoff.passed_limit(query.tag) - query.room }
      if not @ranking.admits(counts) { continue }

      var combination = (query.others.list() + [branch.first]).map(term => Size(term)).sorted()
      combination.dedup()
      if @round.shorter.has_parts_of(combination, counts) { continue }

      finding = @ranking.weigh(combination, counts)
      if not @ranking.is_too_late(finding) { findings.push(finding) }
    }
  }

  @pending.clear()
  floor = @ranking.floor
  offer_unless_redundant(@index, edit @ranking, findings)
  if @pending_count >= @goal.batch_size and @ranking.floor != floor { @cutoff = Cutoff(@ranking) }
  @pending_count = 0
}
