import random
import sim
import tasks

const total = Counts { failed: 100, passed: 900 }
const minimum = Minimum { parts: 10, failures: 3 }

test "a group needs both minimums, and a failure rate above the total's" {
  ranking = Ranking(total, minimum, 1)
  expect ranking.admits(Counts { failed: 3, passed: 7 })
  expect not ranking.admits(Counts { failed: 9, passed: 0 })
  expect not ranking.admits(Counts { failed: 2, passed: 8 })
  expect not ranking.admits(Counts { failed: 3, passed: 27 })
}

test "a tie goes to the shorter combination, and then the earlier, even if it's offered last" {
  var ranking = Ranking(total, minimum, 2)
  offers: List<Combination> = [[1, 2, 3], [2, 3], [1, 4], [1, 5], [9], [1, 3]]
  for combination in offers { ranking.offer(combination, Counts { failed: 10, passed: 0 }) }
  expect ranking.finish().map(finding => finding.combination) == [[9], [1, 3]]
}

test "a finding is only too late if the last place outranks it" {
  counts = Counts { failed: 10, passed: 0 }
  var ranking = Ranking(total, minimum, 1)
  ranking.offer([1, 4], counts)
  ranking.settle()
  rivals: List<Combination> = [[9], [1, 3], [1, 4], [1, 5], [0, 1, 2]]
  expect rivals.map(rival => ranking.branch().is_too_late(ranking.weigh(rival, counts)))
    == [false, false, false, true, true]
}

// Strength rises with this fraction, which is the likelihood of the results if the group and the
// other parts each fail at their own rate.
fn likelihood(group: Counts, all: Counts) -> (i128, i128) {
  var above: i128 = 1, below: i128 = 1
  for side in [group, all.minus(group)] {
    for count in [side.failed, side.passed] {
      for _ in 0..count { (above, below) = (above * count, below * side.parts()) }
    }
  }

  (above, below)
}

fn Counts.times(self, copies: Int) -> Counts {
  Counts { failed: @failed * copies, passed: @passed * copies }
}

type Copies = Int where 1 <= it <= 100_000

// Copying every part multiplies each strength alike, so it keeps their order and their ties.
test "findings are in the order that exact arithmetic gives" (copies: Copies, seed: u64) {
  set_time_limit(120s)
  all = Counts { failed: each(1..=7), passed: each(1..=7) }
  var groups = List<Counts>(), rng = random.new(seed)
  for failed in 0..=all.failed {
    for passed in 0..=all.passed { groups.push(Counts { failed, passed }) }
  }

  groups.retain(group => group.is_worse_than(all))
  rng.shuffle(edit groups)
  var expected = List<Size>.filled_by(groups.size, i => i)
  expected.sort_with((i, j) => {
    (a, b) = (likelihood(groups[i], all), likelihood(groups[j], all))
    a.0 * b.1 > b.0 * a.1
  })

  places = 1 + rng.below(groups.size)
  var ranking = Ranking(all.times(copies), Minimum { parts: 1, failures: 1 }, places)
  for i in reverse 0..groups.size { ranking.offer([i], groups[i].times(copies)) }
  expect ranking.finish().map(finding => finding.combination[0]) == expected.first_items(places)
}

type Failures = Int where 0 <= it <= 100

test "merged branches keep the strongest" (branches: List<List<Failures>>) {
  places = each(1, 3)
  var ranking = Ranking(total, minimum, places)
  for offers in branches {
    var branch = ranking.branch()
    for failed in offers { branch.offer([failed], Counts { failed, passed: 5 }) }
    ranking.merge([branch])
  }

  expected = branches.flatten().filter(failed => failed >= 5).sorted().reversed()
  expect ranking.finish().map(finding => Int(finding.counts.failed)) == expected.first_items(places)
}

test "a floor that the findings don't reach stops the search" {
  var scouted = Ranking(total, minimum, 1)
  scouted.offer([0], Counts { failed: 20, passed: 0 })
  scouted.settle()

  failed = each(0, 19, 20)
  if failed < 20 { sim.allow_panics(1) }
  has_merged = tasks.isolated(() => {
    var ranking = Ranking(total, minimum, 1)
    ranking.offer([1], Counts { failed, passed: 0 })
    ranking.merge([scouted.branch()])
    true
  }) catch _ {
    false
  }

  expect has_merged == (failed == 20)
}
