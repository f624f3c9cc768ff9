// The order in which findings are ranked. Each has a standing, and `Standing.lead_over` is the only
// place where two standings are compared.
import ./chance { Breadth, could_be_luck, least_sure_strength }
import ./counts { Counts, strength_tolerance }

pub type Order =
  | strongest_first
  | chance_last(Breadth)  // Those that could be chance in so wide a search follow all the others.

// A group that `goes_last` is behind every one that doesn't, however strong it is.
pub data Standing { strength: F64, goes_last: Bool = false }

// Returns how much stronger this one is, or an infinity if only one of the two goes last. It's
// negative if this one is behind.
pub fn Standing.lead_over(self, other: Standing) -> F64 {
  if @goes_last == other.goes_last { return @strength - other.strength }
  if other.goes_last { F64.infinity() } else { -F64.infinity() }
}

pub fn Order.standing(self, group: Counts, total: Counts) -> Standing {
  goes_last = self is :chance_last(breadth) and could_be_luck(group, total, breadth)
  Standing { strength: group.strength(total), goes_last }
}

// Returns a standing that's at least as good as the group's own, however that's rounded. Unlike its
// own, this one never gets worse as the group gains failures or loses passed parts. A smaller group
// needs more strength to be more than chance, so this asks only what one of any size would need.
pub fn Order.best_standing(self, group: Counts, total: Counts) -> Standing {
  strength = group.strength(total) + 2.0 * strength_tolerance(total)
  goes_last =
    self is :chance_last(breadth) and strength < least_sure_strength(group.failed, total, breadth)
  Standing { strength, goes_last }
}

test "a stronger group that could be chance only comes last if the order says so" {
  total = Counts { failed: 1085, passed: 98_955 }
  (lucky, sure) = (Counts { failed: 5, passed: 35 }, Counts { failed: 603, passed: 49_417 })
  order = each(Order.strongest_first, :chance_last(Breadth { attribute_count: 2, max_size: 4 }))
  lead = order.standing(lucky, total).lead_over(order.standing(sure, total))
  expect (lead > 0.0) == (order is :strongest_first)
}
