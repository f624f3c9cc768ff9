// Finds the combinations that take a place in the report.
//
// Scouting first sets a floor. Then each branch is walked among the failed parts alone, and the
// paths that have enough failures are counted among all the parts. The branches are divided into
// jobs that share nothing, so jobs run on all cores, and the findings are the same on any number.
import parallel
import ./branches { Branches }
import ./cutoff { Cutoff }
import ./failures { Failures, steps_after }
import ./goal { Goal }
import ./index { Index }
import ./job { Job }
import ./order { Order }
import ./ranking { Finding, Ranking, qualifies }
import ./redundancy { are_simplest, offer_unless_redundant }
import ./rounds
import ./scouting
import ./tangle { tangled_branches }
import ./walker { Walker }

// Returns the findings that come first in this order.
pub fn top_findings(index: Index, goal: Goal, order: Order = :strongest_first) -> List<Finding> {
  claim every finding in result { qualifies(finding.counts, goal.minimum, index.total) }
  claim result.size <= goal.places
  claim are_simplest(index, result)

  var ranking = Ranking(index.total, goal.minimum, goal.places, order)
  offer_unless_redundant(index, edit ranking, scouting.singles(index, ranking))
  if goal.max_size > 1 {
    floor = scouting.find_floor(index, ranking, goal.max_size)
    ranking.merge(search_longer(index, goal, ranking, floor))
    ranking.check_floor(floor)
  }

  ranking.finish()
}

// Returns each job's ranking of the combinations of two or more that reach the floor.
fn search_longer(index: Index, goal: Goal, singles: Ranking, floor: Finding?) -> List<Ranking> {
  claim every ranking in result { are_simplest(index, ranking.findings) }

  (branches, start) = (Branches(index), singles.empty_with_floor(floor))
  cutoff = Cutoff(start)

  // A few files get the same findings much sooner by another search.
  tangled = tangled_branches(index, goal, branches, cutoff.min_failures)
  if not tangled.is_empty() {
    return rounds.search(index, goal, branches, tangled, singles, floor)
  }

  parallel.map(branches.by_job(cutoff.min_failures), firsts => {
    run(Job(index, start, cutoff, goal.batch_size), branches, firsts, goal.max_size)
  })
}

fn run(take job: Job, branches: Branches, firsts: [Size], max_size: Size) -> Ranking {
  claim are_simplest(old job.index, result.findings)

  var failures = Failures(), walker = Walker()
  for first in firsts {
    if branches.failed(first) < job.min_failures() { continue }

    branches.load(first, edit failures, job.min_failures())
    job.start_branch(first)
    for i, second in failures.steps {
      later = steps_after(failures.steps, i)
      walker.walk(failures, second, later, max_size, job.min_failures(), path => {
        job.add(path)
        if job.is_full() { job.rank(job.count_pending()) }
      })
    }
  }

  counted = job.count_pending()
  job.finish(counted)
}
