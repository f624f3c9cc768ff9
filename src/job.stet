// One core's share of a search. It gathers paths that have enough failures, and counts them among
// all the parts, many at a time. Each is dropped once it has too many parts to take a place.
import ./counts { Counts }
import ./cutoff { Cutoff }
import ./index { Index }
import ./ranking { Finding, Ranking }
import ./redundancy { are_simplest, offer_unless_redundant }
import ./tally { Branch, Query, Term }
import ./walker { Path }

// A path that has been counted, and may take a place. A short one repeats its last term.
pub data Counted { terms: [Term; 4], counts: Counts }

// `pending` has the paths that haven't been counted yet, each tagged with its failures. Its last
// branch is the one that's being walked.
pub type Job {
  pub readonly index: read Index,
  ranking: Ranking,
  cutoff: Cutoff,
  batch_size: Size,
  pending: List<Branch> = [],
  pending_count: Size = 0,
}
  claim are_simplest(@index, @ranking.findings)

// The cutoff is the ranking's. It's passed in since it's slow to make, and all jobs start alike.
pub fn Job.new(index: Index, take ranking: Ranking, take cutoff: Cutoff, batch_size: Size) -> Job {
  proved require are_simplest(index, ranking.findings)
  claim identical(result.index, index)

  Job { index, ranking, cutoff, batch_size }
}

// Returns the fewest failures that could take a place. It rises as the job goes on.
pub fn Job.min_failures(self) -> Int { @cutoff.min_failures }

// Returns a number of parts at which a path can't take a place.
pub inline fn Job.room_for(self, path: Path) -> Int {
  path.failed + @cutoff.passed_limit(path.failed)
}

pub fn Job.start_branch(edit self, first: Size) {
  if edit @pending.last() is some(finished) { finished.queries.shrink_to_fit() }
  @pending.push(Branch(Term(first)))
}

pub inline fn Job.add(edit self, path: Path) {
  query = Query { others: path.others, tag: path.failed, room: @room_for(path) }
  @pending[@pending.size - 1].queries.push(query)
  @pending_count += 1
}

// Whether it's time to count the pending paths, and rank them.
pub inline fn Job.is_full(self) -> Bool { @pending_count >= @batch_size }

pub fn Job.count_pending(edit self) -> List<Counted> {
  current = @pending.last()?.first else return []
  var branches = replace(edit @pending, [Branch(current)]), counted = List<Counted>()
  @pending_count = 0
  @index.table.count_while_room(edit branches)
  for branch in branches {
    for query in branch.queries {
      counts = Counts { failed: query.tag, passed: @cutoff.passed_limit(query.tag) - query.room }
      if not @ranking.admits(counts) { continue }
      [second, third, last] = query.others
      counted.push(Counted { terms: [branch.first, second, third, last], counts })
    }
  }

  counted
}

// Ranks the paths that have just been counted, which may raise the cutoff for the rest.
pub fn Job.rank(edit self, counted: [Counted]) {
  floor = @ranking.floor
  @offer(counted)
  if @ranking.floor != floor { @cutoff = Cutoff(@ranking) }
}

// Ranks the last paths, and returns all that have a place.
pub fn Job.finish(take self, counted: [Counted]) -> Ranking {
  claim are_simplest(old @index, result.findings)

  @offer(counted)
  @ranking
}

fn Job.offer(edit self, counted: [Counted]) {
  var findings = List<Finding>()
  for one in counted {
    var combination = one.terms.map(term => Size(term)).sorted()
    combination.dedup()
    finding = @ranking.weigh(combination, one.counts)
    if not @ranking.is_too_late(finding) { findings.push(finding) }
  }

  offer_unless_redundant(@index, edit @ranking, findings)
}
