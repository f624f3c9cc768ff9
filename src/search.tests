import random
import ./counts { Counts, Minimum }
import ./index { any_size, index_of }
import ./model { Factory, Part, Shortfall, Small }

const everything = Goal { minimum: any_size, max_size: 4, places: 10_000 }

fn found_in(text: Str, goal: Goal = everything) -> List<Text> {
  found_by(index_of(text, goal.minimum), goal)
}

fn found_by(index: Index, goal: Goal, order: Order = :strongest_first) -> List<Text> {
  top_findings(index, goal, order).map(finding => {
    "{title_of(index, finding.combination)}: {finding.counts.failed}/{finding.counts.parts()}"
  })
}

fn Index.finding(self, take combination: List<Size>, counts: Counts) -> Finding {
  Ranking(@total, any_size, 1).weigh(combination, counts)
}

fn title_of(index: Index, combination: [Size]) -> Text {
  names = combination.map(position => {
    circumstance = index.circumstances[position]
    "{index.attributes[circumstance.attribute].name}={circumstance.value}"
  })

  names.join(" + ")
}

test "it finds what the plain version does, strongest first" (
  factory: Factory,
  parts: Small,
  failures: Small,
  shorter_by: Shortfall,
) {
  goal = Goal { ..everything, minimum: Minimum { parts, failures }, max_size: 4 - shorter_by }
  strengths = Map.of(model.findings(factory.parts(), parts, failures, goal.max_size), found => {
    ("{model.describe(found.conditions)}: {found.failed}/{found.parts}", found.strength)
  })

  found = found_in(model.csv_of(factory.parts()), goal)
  expect found.sorted() == strengths.keys().sorted()
  for i in 1..found.size { expect strengths[found[i - 1]] >= strengths[found[i]] - 1e-9 }
}

// These are too many to be compared one by one, and the failures take several vectors.
test "so it does if attributes have many values" {
  set_time_limit(120s)
  var rng = random.new(1)
  parts = List.filled_by(1500, _ => Part {
    values: [rng.below(52), rng.below(50), rng.below(2), none, rng.below(1)],
    has_failed: rng.below(10) < 8,
  })

  goal = Goal { ..everything, minimum: Minimum { parts: 2, failures: 2 }, max_size: 3 }
  expected = model.findings(parts, 2, 2, 3).map(found => {
    "{model.describe(found.conditions)}: {found.failed}/{found.parts}"
  })

  expect found_in(model.csv_of(parts), goal).sorted() == expected.sorted()
}

test "a short list is the start of the full one" (factory: Factory, parts: Small, places: Small) {
  text = model.csv_of(factory.parts())
  goal = Goal { ..everything, minimum: Minimum { parts, failures: 1 } }
  expect found_in(text, Goal { ..goal, places }) == found_in(text, goal).first_items(places)
}

test "counting a few combinations at a time changes nothing" (factory: Factory, places: Small) {
  (text, goal) = (model.csv_of(factory.parts()), Goal { ..everything, places })
  expect found_in(text, Goal { ..goal, batch_size: 7 }) == found_in(text, goal)
}

test "nor does treating branches as tangled" (
  factory: Factory,
  parts: Small,
  failures: Small,
  shorter_by: Shortfall,
  places: Small?,
  puts_chance_last: Bool,
) {
  set_time_limit(120s)
  goal = Goal {
    minimum: Minimum { parts, failures },
    max_size: 4 - shorter_by,
    places: places else everything.places,
  }

  // At 3, only some of the branches are.
  index = index_of(model.csv_of(factory.parts()), goal.minimum)
  order: Order = if puts_chance_last { :chance_last(goal.breadth(index)) } else { :strongest_first }
  expect found_by(index, Goal { ..goal, min_shared: each(0, 3), batch_size: 7 }, order)
    == found_by(index, goal, order)
}

// Returns every combination of up to three that fails too often, whether or not it has a twin.
fn all_findings(index: Index) -> List<Finding> {
  var all: List<List<Size>> = [[]]
  for added in 0..index.circumstances.size {
    all.append(all.filter(shorter => shorter.size < 3).map(shorter => shorter + [added]))
  }

  var findings = List<Finding>()
  for i, counts in index.count(all[1..]) {
    if not counts.is_worse_than(index.total) { continue }
    findings.push(index.finding(all[i + 1], counts))
  }

  findings
}

test "a twin never uses up a place, however many come first" (factory: Factory, places: Small) {
  index = index_of(model.csv_of(factory.parts()), any_size)
  var ranking = Ranking(index.total, any_size, places)
  offer_unless_redundant(index, edit ranking, all_findings(index))
  expect ranking.finish()
    == top_findings(index, Goal { ..everything, max_size: 3 }).first_items(places)
}

test "setting parts aside gives the findings that deleting their rows does" (
  factory: Factory,
  parts: Small,
  failures: Small,
  choices: [u16; 3],
) {
  goal = Goal { ..everything, minimum: Minimum { parts, failures } }
  var rows = factory.parts(), index = index_of(model.csv_of(rows), goal.minimum)
  for choice in choices {
    findings = top_findings(index, goal)
    if findings.is_empty() { return }

    combination = findings[Int(choice) % findings.size].combination
    wanted = combination.map(position => index.circumstances[position])
    rows.retain(row => wanted.any(own => row.values[own.attribute] != own.value.to_int()))
    index.set_aside(combination)
    expected = found_in(model.csv_of(rows), goal)
    expect found_by(index, goal) == expected
    expect found_by(index, Goal { ..goal, min_shared: 0 }) == expected
  }
}

test "the order of the rows doesn't matter" (factory: Factory, places: Small) {
  (parts, goal) = (factory.parts(), Goal { ..everything, places })
  expect found_in(model.csv_of(parts), goal) == found_in(model.csv_of(parts.reversed()), goal)
}

test "it finds four circumstances that show nothing three at a time" {
  var text = "a,b,c,d,result\n"
  for n in 0..16 {
    result = if u8(n).count_ones() % 2 == 0 { "fail" } else { "pass" }
    text.add("{n / 8},{n / 4 % 2},{n / 2 % 2},{n % 2},{result}\n".repeat(10))
  }

  found = found_in(text)
  expect found.size == 8 and found[0] == "a=0 + b=0 + c=0 + d=0: 10/10"
}

test "failures that share only missing information have nothing in common" {
  expect found_in("a,b,result\n,NA,fail\n,NA,fail\n1,2,pass\n").is_empty()
}

test "nothing stands out if every part has the same result, or there are none" {
  expect found_in("a,result\n" + each("", "1,\n", "1,pass\n2,pass\n", "1,fail\n2,fail\n"))
    .is_empty()
}

test "a circumstance that rules out no part isn't added" {
  expect found_in("machine,plant,result\nM1,east,fail\nM2,east,pass\nM3,west,pass\n")
    == ["machine=M1: 1/1", "plant=east: 1/2"]
}

const one_lot = """
  machine,shift,lot,result
  M1,night,L7,fail
  M1,day,L8,pass
  M2,night,L8,pass
  M2,day,L8,pass

  """

test "a simpler twin counts even if it shares no circumstance" {
  expect found_in(one_lot) == ["lot=L7: 1/1", "machine=M1: 1/2", "shift=night: 1/2"]
}

test "a twin has to have the same passed parts, and not just the same failures or counts" {
  expect found_in(one_lot + "M2,day,L7,pass\n").has("machine=M1 + shift=night: 1/1")
  expect found_in(one_lot + "M2,day,L7,pass\nM1,night,,pass\n").has("machine=M1 + shift=night: 1/2")
}

test "four circumstances give way to three others" {
  passes = "0,1,1,1,0,1,1,pass\n1,0,1,1,1,0,1,pass\n1,1,0,1,1,1,0,pass\n1,1,1,0,1,1,0,pass\n"
  found = found_in("a,b,c,d,x,y,z,result\n1,1,1,1,1,1,1,fail\n" + passes)
  expect found.has("x=1 + y=1 + z=1: 1/1") and not found.has("a=1 + b=1 + c=1 + d=1: 1/1")
}

test "twins that are equally simple are both kept" {
  expect found_in("machine,tool,result\nM1,T1,fail\nM2,T2,pass\n")
    == ["machine=M1: 1/1", "tool=T1: 1/1"]
}

test "a finding's equal twins are those of the plain version" (
  factory: Factory,
  choices: [u16; 3],
) {
  parts = factory.parts()
  index = index_of(model.csv_of(parts), any_size)
  conditions = Map.of(model.findings(parts, 1, 1, 4), found => {
    (model.describe(found.conditions), found.conditions)
  })

  findings = top_findings(index, everything)
  if findings.is_empty() { return }
  for choice in choices {
    finding = findings[Int(choice) % findings.size]
    expected = model.twins(parts, conditions[title_of(index, finding.combination)])
    expect redundancy.equal_twins(index, finding).map(twin => title_of(index, twin))
      == expected.map(twin => model.describe(twin))
  }
}

test "an equal twin has the same passed parts too, and twins are in the order of ties" {
  // a + e has the same failure as a + b, and as many parts, but not the same ones.
  rows = "1,1,1,1,1,fail\n1,1,1,1,0,pass\n1,0,0,1,1,pass\n0,1,1,0,0,pass\n0,0,0,0,1,pass\n"
  index = index_of("a,b,c,d,e,result\n" + rows, any_size)
  finding = index.finding([0, 1], Counts { failed: 1, passed: 1 })
  expect redundancy.equal_twins(index, finding).map(twin => title_of(index, twin))
    == ["a=1 + c=1", "b=1 + d=1", "c=1 + d=1"]
}

// Of 3 failures in 7 parts, 3 in 6 are exactly as strong as 2 in 3.
test "a tie goes to the earlier column, even if the counts differ" {
  (copies, places) = (each(1, 10), each(1, 2))
  one_only = each("1,", ",1")
  rows = "1,1,fail\n1,1,fail\n1,1,pass\n{one_only},fail\n{one_only},pass\n{one_only},pass\n,,pass\n"
  found = found_in("a,b,result\n" + rows.repeat(copies), Goal { ..everything, places })
  expect found[0].starts_with("a=1:")
}

test "a combination with circumstances that every part has doesn't set the cutoff" {
  text = "a,b,c,d,result\n0,0,1,1,fail\n0,0,0,1,pass\n0,0,1,0,pass\n0,0,0,0,pass\n"
  expect found_in(text, Goal { ..everything, places: 2 }) == ["c=1 + d=1: 1/1", "c=1: 1/2"]
}

test "a finding with thousands of rivals is omitted if only the last is its twin" {
  // The first 32 columns agree with the failure in every row but the last. The rest come in a
  // group of four and one of three, and each group singles out the failure.
  names = List.filled_by(32, i => "n{i}").join(",")
  rows = [
    "1,1,1,1,1,1,1,fail", "0,1,1,1,0,1,1,pass", "1,0,1,1,1,0,1,pass", "1,1,0,1,1,1,0,pass",
    "1,1,1,0,1,1,0,pass",
  ]
  var text = "{names},a,b,c,d,x,y,z,result\n"
  for row in rows { text.add("{"1,".repeat(32)}{row}\n") }
  text.add("{"0,".repeat(39)}pass\n")

  index = index_of(text, any_size)
  finding = index.finding([32, 33, 34, 35], Counts { failed: 1 })
  var ranking = Ranking(index.total, any_size, 1)
  offer_unless_redundant(index, edit ranking, [finding])
  expect ranking.finish().is_empty()
}

test "alarms that are silent in a lot hide none of its twins, and make none up" {
  // Thirty alarms only go off in L2. In L1, a and x go off together, as do b and y, and both pairs
  // set off `either`.
  (names, silent) = (List.filled_by(30, i => "n{i}").join(","), "n,".repeat(30))
  has_either = each(false, true)
  either = if has_either { "y" } else { "n" }
  var text = "{names},lot,a,b,x,y,either,result\n{silent}L1,n,n,n,n,n,fail\n"
  text.add("{silent}L1,y,n,y,n,{either},pass\n{silent}L1,n,y,n,y,{either},pass\n")
  text.add("{silent}L2,n,n,n,n,n,fail\n{"y,".repeat(30)}L2,y,y,y,y,y,pass\n")

  index = index_of(text, any_size)
  combination: List<Size> = [30, 31, 32].map(attribute => index.attributes[attribute].first)
  finding = index.finding(combination, Counts { failed: 1 })
  var ranking = Ranking(index.total, any_size, 1)
  offer_unless_redundant(index, edit ranking, [finding])
  expect ranking.finish().is_empty() == has_either
  if has_either { return }

  expect redundancy.equal_twins(index, finding).map(twin => title_of(index, twin))
    == ["lot=L1 + a=n + y=n", "lot=L1 + b=n + x=n", "lot=L1 + x=n + y=n"]
}
