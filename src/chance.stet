// Tells a real finding from the luckiest of many. A search of a million combinations always turns
// up some that look bad, even if defects strike at random.
import ./counts { Counts }

const false_alarm_rate = 0.05

// Whether luck could well have put a group like this among the combinations that were searched.
//
// Luck gives any one group a strength of G about exp(-G / 2) of the time, or less. The false alarm
// rate is shared equally among the sets of attributes, and within a set, whose groups don't
// overlap, by the size of each group. That's a weighted Bonferroni correction.
pub fn could_be_luck(group: Counts, total: Counts, attribute_count: Size, max_size: Size) -> Bool {
  share = F64(group.parts()) / F64(total.parts()) / count_sets(attribute_count, max_size)
  (-group.strength(total) / 2.0).exp() > false_alarm_rate * share
}

// The number of ways to choose from 1 to `max_size` attributes.
fn count_sets(attribute_count: Size, max_size: Size) -> F64 {
  var sets = 0.0, of_this_size = 1.0
  for size in 1..=min(max_size, attribute_count) {
    of_this_size = of_this_size * F64(attribute_count - size + 1) / F64(size)
    sets += of_this_size
  }

  sets
}

test "sets of attributes are counted up to the largest size" {
  expect count_sets(3, 4) == 7.0
  expect count_sets(12, 4) == 12.0 + 66.0 + 220.0 + 495.0
}

test "a wider search needs stronger evidence" {
  (group, total) = (Counts { failed: 8, passed: 26 }, Counts { failed: 200, passed: 9800 })
  expect not could_be_luck(group, total, 1, 4)
  expect could_be_luck(group, total, 12, 4)
  expect not could_be_luck(Counts { failed: 20, passed: 14 }, total, 12, 4)
}
