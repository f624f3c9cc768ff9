import random
import ./counts { Minimum }
import ./index { index_of }
import ./model { Condition, Factory, Part, Shortfall, Small }

fn Index.conditions(self, combination: [Size]) -> List<Condition> {
  combination.map(position => {
    found = @circumstances[position]
    (Int(found.attribute), found.value.to_int() else panic("the model's values are numbers"))
  })
}

fn pair(counts: Counts) -> (Int, Int) { (counts.failed, counts.parts()) }

// Follows the plain version, which deletes each cause's rows. Returns how many causes there are.
fn expect_plain_causes(all: [Part], goal: Goal) -> Size {
  minimum = goal.minimum
  index = index_of(model.csv_of(all), minimum, chunk_count: 4)
  breakdown = find(index, goal)

  var left = copy all, aside = List<Part>()
  for cause in breakdown.causes {
    expected = model.next_cause(left, minimum.parts, minimum.failures, goal.max_size)
      else panic("there's a cause too many")
    conditions = expected.conditions
    expect index.conditions(cause.finding.combination) == conditions
    expect cause.finding.standing.strength.is_near(expected.strength, 1e-9)
    expect not model.could_be_chance(left, expected, goal.max_size)

    own = cause.finding.counts
    rows: List<Counts> = [own]
    expect (rows + cause.differing + [cause.among.minus(own)]).map(pair)
      == model.comparisons(left, conditions)
    expect cause.twins.map(twin => index.conditions(twin)) == model.twins(left, conditions)
    expect pair(cause.shared) == model.tally(aside, part => part.matches(conditions))

    aside.append(left.filter(part => part.matches(conditions)))
    left.retain(part => not part.matches(conditions))
  }

  expect pair(breakdown.unexplained) == model.tally(left, _ => true)
  expect breakdown.causes.size <= goal.places
  expect (breakdown.ending is :reached_top) == (breakdown.causes.size == goal.places)
  next = model.first_finding(left, minimum.parts, minimum.failures, goal.max_size)
  match breakdown.ending {
    :reached_top => {}
    :no_finding => expect next is none
    :could_be_chance(combination) => {
      expected = next else panic("no finding is left")
      expect index.conditions(combination) == expected.conditions
      expect model.next_cause(left, minimum.parts, minimum.failures, goal.max_size) is none
    }
  }

  breakdown.causes.size
}

test "each cause is the first finding with no warning once the earlier ones' rows are deleted" (
  factory: Factory,
  parts: Small,
  failures: Small,
  shorter_by: Shortfall,
  places: Small,
) {
  set_time_limit(120s)
  goal = Goal { minimum: Minimum { parts, failures }, max_size: 4 - shorter_by, places }
  _ = expect_plain_causes(factory.parts_with_causes(), goal)
}

test "so it is when there are several, which overlap and have twins" {
  factory = Factory {
    seed: u64(each(1, 2)),
    size: 8,
    sources: [:many_values, :many_values, :same_as_last, :many_values, :few_values],
    has_gaps: each(false, true),
    failure_tenths: 0,
  }

  goal = Goal { minimum: Minimum { parts: 2, failures: 2 }, max_size: 4, places: 10 }
  expect expect_plain_causes(factory.parts_with_causes(), goal) >= 3
}

// A broad cause needs less strength than a small lot does, and both are near what they need.
test "so it is when small lots that could be chance outrank a faint cause" (
  seed: u64,
  lot_count: Small,
  lot_size: Small,
  shorter_by: Shortfall,
) {
  set_time_limit(120s)
  var rng = random.new(seed)
  parts = List.filled_by(600, part => {
    (machine, shift, lot) = (rng.below(2), rng.below(2), part / lot_size)
    is_in_lot = lot < lot_count
    percent = if is_in_lot { 80 } else if machine == 1 and shift == Int(seed % 2) { 36 } else { 18 }
    Part {
      // Lots have two digits, since values are in order as text.
      values: [machine, shift, if is_in_lot { 10 + lot } else { none }, none, none],
      has_failed: rng.below(100) < percent,
    }
  })

  goal = Goal { minimum: Minimum { parts: 2, failures: 2 }, max_size: 4 - shorter_by, places: 3 }
  _ = expect_plain_causes(parts, goal)
}

test "excess is rounded to the nearest whole number, and a half goes up" {
  cause = Counts { failed: 29, passed: 7 }
  expect excess(cause, Counts { failed: 6, passed: 42 }) == 25
  expect excess(cause, Counts { failed: 6, passed: 41 }) == 24
  expect excess(cause, Counts { failed: 1, passed: 23 }) == 28
  expect excess(cause, Counts { failed: 0, passed: 1 }) == 29
}

test "excess is exact where floating point would see a half" {
  failed = 1 << 54
  expect excess(Counts { failed: 1 }, Counts { failed, passed: failed }) == 1
  expect excess(Counts { failed: 1 }, Counts { failed, passed: failed - 1 }) == 0
}
