// A slow and plain version of the search, written from SPEC.md and the rules for causes. It tries
// every combination, counts the parts one by one, and calls none of the program's code.
import random

pub const names: List<Text> = ["machine", "shift", "lot", "tool", "line"]

// A value is a number, or none if it's missing. So is the result, which is true for a failure.
pub data Part { values: List<Int?>, has_failed: Bool? }

// A column's position, and the value that's wanted there.
pub type Condition = (Int, Int)

pub data Expected { conditions: List<Condition>, failed: Int, parts: Int, strength: F64 }

// How a column is filled. All but the first two are made from the columns before them, so that
// different combinations often select the same parts.
pub type Source = few_values | many_values | constant | same_as_last | both_of_last_two

pub data Factory {
  seed: u64,
  size: Int where 0 <= it <= 8,
  sources: [Source; 5],
  has_gaps: Bool,
  failure_tenths: Int where 0 <= it <= 9,
}

pub type Small = Int where 1 <= it <= 12     // for a minimum, or a number of places
pub type Shortfall = Int where 0 <= it <= 3  // how far the largest size is below four

pub fn Factory.parts(self) -> List<Part> {
  var rng = random.new(@seed), parts = List<Part>()
  for _ in 0..8 + 24 * @size {
    var values: List<Int> = [rng.below(2), rng.below(2)]  // These two are hidden.
    for source in @sources {
      (before_last, last) = (values[values.size - 2], values[values.size - 1])
      values.push(match source {
        :few_values => rng.below(2)
        :many_values => rng.below(3)
        :constant => 0
        :same_as_last => last
        :both_of_last_two => Int(before_last == 1 and last == 1)
      })
    }

    has_failed = rng.below(10) < @failure_tenths or (values[2] == 1 and values[5] == 0)
    parts.push(Part {
      values: values[2..].map(value => if @has_gaps and rng.below(12) == 0 {
        none
      } else {
        some(value)
      }),
      has_failed: if @has_gaps and rng.below(12) == 0 { none } else { has_failed },
    })
  }

  parts
}

// Adds two more causes to the factory's own. All three may overlap.
pub fn Factory.parts_with_causes(self) -> List<Part> {
  @parts().map(part => {
    is_spoiled = part.matches([(1, 1), (4, 1)]) or part.matches([(0, 0), (2, 0)])
    Part { ..part, has_failed: part.has_failed.map(has_failed => has_failed or is_spoiled) }
  })
}

pub fn csv_of(parts: [Part]) -> Text {
  var text = names.join(",") + ",result\n"
  for row, part in parts {
    gap = ["", "N/A", " "][row % 3]
    for value in part.values {
      text.add(if value is some(n) { "{n}," } else { "{gap}," })
    }

    text.add(match part.has_failed {
      some(true) => "fail\n"
      some(false) => "pass\n"
      none => "{gap}\n"
    })
  }

  text
}

pub fn describe(conditions: [Condition]) -> Text {
  conditions.map(((column, value)) => "{names[column]}={value}").join(" + ")
}

// Returns every combination that may be reported, in no particular order.
pub fn findings(all: [Part], min_parts: Int, min_failures: Int, max_size: Int) -> List<Expected> {
  parts = all.filter(part => part.has_failed is not none)
  all_failed = parts.count(part => part.has_failed == true)
  var found = List<Expected>(), fewest_conditions = Map<List<Int>, Int>()
  for conditions in combinations(parts, max_size) {
    rows = rows_matching(parts, conditions)
    if fewest_conditions.get_or_insert(rows, conditions.size) < conditions.size { continue }

    failed = rows.count(row => parts[row].has_failed == true)
    (other_failed, other_parts) = (all_failed - failed, parts.size - rows.size)
    if rows.size < min_parts or failed < min_failures { continue }
    if failed * other_parts <= other_failed * rows.size { continue }

    apart = log_likelihood(failed, rows.size) + log_likelihood(other_failed, other_parts)
    strength = 2.0 * (apart - log_likelihood(all_failed, parts.size))
    found.push(Expected { conditions, failed, parts: rows.size, strength })
  }

  found
}

pub fn first_finding(all: [Part], min_parts: Int, min_failures: Int, max_size: Int) -> Expected? {
  first_of(findings(all, min_parts, min_failures, max_size))
}

// A cause is the first finding that has no warning about chance.
pub fn next_cause(all: [Part], min_parts: Int, min_failures: Int, max_size: Int) -> Expected? {
  found = findings(all, min_parts, min_failures, max_size)
  first_of(found.filter(one => not could_be_chance(all, one, max_size)))
}

// Of equally strong findings, the shorter comes first, and then the one whose columns and values
// do.
fn first_of(found: [Expected]) -> Expected? {
  best = try found.max_by(one => one.strength)
  tied = found.filter(one => one.strength > best.strength - 1e-9)
  copy try tied.min_by(one => (one.conditions.size, one.conditions[..]))
}

// The 5% is shared equally among the sets of the five columns, and then by the number of parts.
pub fn could_be_chance(all: [Part], found: Expected, max_size: Int) -> Bool {
  set_count = [5, 10, 10, 5][..max_size].sum()
  share = F64(found.parts) / F64(tally(all, _ => true).1 * set_count)
  found.strength < -2.0 * (0.05 * share).ln()
}

// Returns the other combinations of the same size that select the same parts, in the order of ties.
pub fn twins(all: [Part], conditions: [Condition]) -> List<List<Condition>> {
  parts = all.filter(part => part.has_failed is not none)
  rows = rows_matching(parts, conditions)
  others = combinations(parts, conditions.size)
    .filter(other => other.size == conditions.size and other != conditions)
  others.filter(other => rows_matching(parts, other) == rows).sorted()
}

// Returns the failures and parts for each row of a finding's table: the parts that match, those
// that differ in each condition in turn, and all that don't match.
pub fn comparisons(all: [Part], conditions: [Condition]) -> List<(Int, Int)> {
  var rows: List<(Int, Int)> = [tally(all, part => part.matches(conditions))]
  for (column, value) in conditions {
    others = conditions.filter(condition => condition.0 != column)
    rows.push(tally(all, part => {
      part.matches(others) and part.values[column] is some(own) and own != value
    }))
  }

  rows + [tally(all, part => not part.matches(conditions))]
}

pub fn tally(all: [Part], is_wanted: fn(Part) -> Bool) -> (Int, Int) {
  failed = all.count(part => part.has_failed == true and is_wanted(part))
  (failed, all.count(part => part.has_failed is not none and is_wanted(part)))
}

pub fn Part.matches(self, conditions: [Condition]) -> Bool {
  conditions.all(((column, value)) => @values[column] == value)
}

fn rows_matching(parts: [Part], conditions: [Condition]) -> List<Int> {
  var rows = List<Int>()
  for row, part in parts {
    if part.matches(conditions) { rows.push(row) }
  }

  rows
}

// Lists them from the shortest to the longest.
fn combinations(parts: [Part], max_size: Int) -> List<List<Condition>> {
  var found: List<List<Condition>> = [[]]
  for column in 0..names.size {
    shorter = found.filter(conditions => conditions.size < max_size)
    for value in Set.of(parts.filter_map(part => part.values[column])) {
      for conditions in shorter { found.push(conditions + [(column, value)]) }
    }
  }

  found.sorted_by(conditions => conditions.size)
}

fn log_likelihood(failed: Int, parts: Int) -> F64 {
  if failed == 0 or failed == parts { return 0.0 }
  rate = F64(failed) / F64(parts)
  F64(failed) * rate.ln() + F64(parts - failed) * (1.0 - rate).ln()
}
