// Tells a real finding from the luckiest of many. A search of a million combinations always turns
// up some that look bad, even if defects strike at random.
import ./counts { Counts }

const false_alarm_rate = 0.05

// How wide a search is.
pub data Breadth { attribute_count: Size, max_size: Size }

// Whether luck could well have put a group like this among the combinations that were searched.
//
// Luck gives any one group a strength of G about exp(-G / 2) of the time, or less. The false alarm
// rate is shared equally among the sets of attributes, and within a set, whose groups don't
// overlap, by the size of each group. That's a weighted Bonferroni correction.
pub fn could_be_luck(group: Counts, total: Counts, breadth: Breadth) -> Bool {
  share = F64(group.parts()) / F64(total.parts()) / count_sets(breadth)
  (-group.strength(total) / 2.0).exp() > false_alarm_rate * share
}

// Returns a strength below which a finding with this many failures could be luck, whatever its
// size. It has a smaller share of the parts than of the failures, and a smaller share needs more.
pub fn least_sure_strength(failed: Size, total: Counts, breadth: Breadth) -> F64 {
  -2.0 * (false_alarm_rate * F64(failed) / F64(total.failed) / count_sets(breadth)).ln()
}

// The number of ways to choose from 1 to `max_size` attributes.
fn count_sets(breadth: Breadth) -> F64 {
  Breadth { attribute_count, max_size } = breadth
  var sets = 0.0, of_this_size = 1.0
  for size in 1..=min(max_size, attribute_count) {
    of_this_size = of_this_size * F64(attribute_count - size + 1) / F64(size)
    sets += of_this_size
  }

  sets
}

test "sets of attributes are counted up to the largest size" {
  expect count_sets(Breadth { attribute_count: 3, max_size: 4 }) == 7.0
  expect count_sets(Breadth { attribute_count: 12, max_size: 4 }) == 12.0 + 66.0 + 220.0 + 495.0
}

test "a wider search needs stronger evidence" {
  (group, total) = (Counts { failed: 8, passed: 26 }, Counts { failed: 200, passed: 9800 })
  wide = Breadth { attribute_count: 12, max_size: 4 }
  expect not could_be_luck(group, total, Breadth { ..wide, attribute_count: 1 })
  expect could_be_luck(group, total, wide)
  expect not could_be_luck(Counts { failed: 20, passed: 14 }, total, wide)
}
