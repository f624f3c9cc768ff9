// The search for a file that has tangled branches, where a great many combinations may select the
// same parts. It finds what the ordinary one in search.stet would, and only differs in its time.
//
// It takes one size in each round, so that the shorter findings raise the cutoff and give away
// their twins.
import parallel
import ./branches { Branches }
import ./cutoff { Cutoff }
import ./failures { Failures, Step, steps_after }
import ./goal { Goal }
import ./index { Index }
import ./job { Counted, Job }
import ./known_parts { KnownParts }
import ./ranking { Finding, Ranking }
import ./redundancy { are_simplest }
import ./tangle { Tangle }
import ./walker { Path, Walker }

// Returns a ranking for each job of each round. `tangled` has those branches' first circumstances.
pub fn search(
  index: Index,
  goal: Goal,
  branches: Branches,
  tangled: Set<Size>,
  singles: Ranking,
  floor: Finding?,
) -> List<Ranking> {
  claim every ranking in result { are_simplest(index, ranking.findings) }

  var rankings = List<Ranking>(), leaders = singles.empty_with_floor(floor)
  leaders.offer_all([copy singles])
  for size in 2..=goal.max_size {
    round = Round { size, branches, tangled, shorter: KnownParts(index, leaders.findings) }
    cutoff = Cutoff(leaders)
    found = parallel.map(branches.by_job(cutoff.min_failures), firsts => {
      round.run(Job(index, leaders.branch(), cutoff, goal.batch_size), firsts)
    })

    if size < goal.max_size { leaders.offer_all(found) }
    rankings.append(found)
  }

  rankings
}

// One pass over the branches, for the combinations of one size.
type Round { size: Size, branches: read Branches, tangled: read Set<Size>, shorter: KnownParts }

fn Round.run(self, take job: Job, firsts: [Size]) -> Ranking {
  claim are_simplest(old job.index, result.findings)

  var failures = Failures()
  for first in firsts {
    if @branches.failed(first) < job.min_failures() { continue }

    @branches.load(first, edit failures, job.min_failures())
    job.start_branch(first)
    if @size == 2 or not @tangled.has(first) {
      @explore(edit job, failures, failures.steps)
    } else {
      @explore_tangled(edit job, failures, first)
    }
  }

  counted = @count_pending(edit job)
  job.finish(counted)
}

fn Round.explore(self, edit job: Job, failures: Failures, seconds: [Step]) {
  var walker = Walker()
  for i, second in seconds {
    walker.walk(failures, second, steps_after(seconds, i), @size, job.min_failures(), path => {
      if path.size == @size { @add(edit job, path) }
    })
  }
}

fn Round.explore_tangled(self, edit job: Job, failures: Failures, first: Size) {
  var tangle = Tangle(job.index, first), walker = Walker()
  seconds = tangle.narrowing_seconds(failures.steps)
  if @size == 3 { return @explore(edit job, failures, seconds) }

  for i, thirds in tangle.narrowing_thirds(failures, seconds, job.min_failures()) {
    walker.walk(failures, seconds[i], thirds, 4, job.min_failures(), path => {
      if path.size == 4 and tangle.least_parts(path) is some(least) and least < job.room_for(path) {
        @add(edit job, path)
      }
    })
  }
}

inline fn Round.add(self, edit job: Job, path: Path) {
  job.add(path)
  if job.is_full() { job.rank(@count_pending(edit job)) }
}

// Leaves out the twins of shorter findings, which would otherwise be checked one by one.
fn Round.count_pending(self, edit job: Job) -> List<Counted> {
  var counted = job.count_pending()
  counted.retain(one => not @shorter.has_parts_of(one.terms, one.counts))
  counted
}
