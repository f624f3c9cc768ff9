import random
import ./chance { Breadth }
import ./counts { Minimum }
import ./order { Order }

fn ranking_led_by(
  leader: Counts,
  total: Counts,
  min_parts: Int,
  order: Order = :strongest_first,
) -> Ranking {
  var ranking = Ranking(total, Minimum { parts: min_parts, failures: 1 }, 1, order)
  ranking.offer([0], leader)
  ranking.merge([])
  ranking
}

fn any_order() -> Order {
  attribute_count = each(0, 1, 5)
  if attribute_count == 0 { return :strongest_first }
  :chance_last(Breadth { attribute_count, max_size: 4 })
}

type Few = Int where 0 <= it <= 20

test "no group that the ranking admits is cut off" (leader: [Few; 2], rest: [Few; 2], parts: Few) {
  total = Counts { failed: leader[0] + rest[0], passed: leader[1] + rest[1] }
  ranking =
    ranking_led_by(Counts { failed: leader[0], passed: leader[1] }, total, parts, any_order())
  cutoff = Cutoff(ranking)
  for failed in 0..=total.failed {
    for passed in 0..=total.passed {
      if not ranking.admits(Counts { failed, passed }) { continue }
      expect failed >= cutoff.min_failures and passed < cutoff.passed_limit(failed)
    }
  }
}

test "among a million parts, the limits are safe and a tie is still counted" {
  (total, leader) = each(
    (Counts { failed: 2000, passed: 998_000 }, Counts { failed: 8, passed: 30 }),
    (Counts { failed: 2000, passed: 998_000 }, Counts { failed: 1001, passed: 499_498 }),
    (Counts { failed: 20_001, passed: 980_000 }, Counts { failed: 8193, passed: 300_000 }),
  )
  ranking = ranking_led_by(leader, total, 1)
  cutoff = Cutoff(ranking)
  overshoot = cutoff.passed_limit(leader.failed) - leader.passed
  expect 1 <= overshoot <= 1 + leader.passed / 500
  for failed in 0..=total.failed {
    passed = cutoff.passed_limit(failed)
    expect passed > total.passed or not ranking.admits(Counts { failed, passed })
  }
}

test "nor is a group that's weaker than a lucky leader, but is no luck itself" {
  (total, leader) = (Counts { failed: 1085, passed: 98_955 }, Counts { failed: 5, passed: 35 })
  breadth = Breadth { attribute_count: 2, max_size: 4 }
  ranking = ranking_led_by(leader, total, 1, :chance_last(breadth))
  expect ranking.admits(Counts { failed: 603, passed: 49_417 })

  cutoff = Cutoff(ranking)
  for failed in 0..=total.failed {
    limit = if failed < cutoff.min_failures { 0 } else { cutoff.passed_limit(failed) }
    for passed in limit..min(limit + 20, total.passed + 1) {
      expect not ranking.admits(Counts { failed, passed })
    }
  }
}

type Bits = Int where 0 <= it <= 27

// The proof of `Cutoff.new` assumes this.
test "a group that's admitted only gets stronger as it gains failures or loses passed parts" (
  seed: u64,
  failed_bits: Bits,
  passed_bits: Bits,
) {
  var rng = random.new(seed)
  total = Counts {
    failed: 1 + rng.below(1 << failed_bits),
    passed: 1 + rng.below(1 << passed_bits),
  }

  order = any_order()
  for _ in 0..100 {
    group = Counts { failed: rng.below(total.failed + 1), passed: rng.below(total.passed + 1) }
    ranking = ranking_led_by(group, total, 1, order)
    if not ranking.admits(group) { continue }

    step = 1 << rng.below(28)
    failed = min(group.failed + rng.below(step + 1), total.failed)
    passed = max(group.passed - rng.below(step + 1), 0)
    expect may_be_strong_enough(ranking, Counts { failed, passed })
  }
}

// Here one part changes the strength by less than rounding does.
test "so does one that's barely worse than a hundred million parts" {
  total = Counts { failed: 1_000_003, passed: 99_000_000 }
  for failed in 500_000..500_200 {
    group = Counts { failed, passed: (failed * total.passed - 1) / total.failed }
    ranking = ranking_led_by(group, total, 1)
    expect ranking.admits(group)
    expect may_be_strong_enough(ranking, Counts { failed, passed: group.passed - 1 })
  }
}
