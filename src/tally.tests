import random
import ./planes { batch_size, planes_of }

// The last attribute runs in stretches. Each attribute's highest value isn't searched.
const value_counts: List<Int> = [3, 40, 5, 700, 9, 300, 30]

// `values[attribute][part]` is a circumstance, the term for what isn't searched, or none.
data Plant { table: Table, values: List<List<Term?>> }

fn random_plant(seed: u64, batch_counts: [Int]) -> Plant {
  var rng = random.new(seed), attribute_of = List<Size>()
  for attribute, count in value_counts { attribute_of.grow_by(count - 1, attribute) }
  circumstance_count = attribute_of.size
  attribute_of.append(List.filled_by(value_counts.size, attribute => attribute))

  var blocks = List.filled(batch_counts.size, List<Packed>()), values = List<List<Term?>>()
  var first = 0
  for attribute, count in value_counts {
    is_stretched = attribute == value_counts.size - 1
    own = List<Term?>.filled_by(batch_counts.sum() * batch_size, part => {
      value = if is_stretched {
        part / 600 % count
      } else {
        min(rng.below(count), rng.below(count))
      }

      if rng.below(20) == 0 { return none }
      Term(if value == count - 1 { attribute_of.size } else { first + value })
    })

    var start = 0
    for block, batch_count in batch_counts {
      blocks[block].push(pack(own[start..start + batch_count * batch_size], attribute_of.size))
      start += batch_count * batch_size
    }

    values.push(own)
    first += count - 1
  }

  packed = blocks.map(own => PackedBlock { attributes: Frozen.of(own) })
  Plant { table: Table { blocks: packed, circumstance_count, attribute_of }, values }
}

fn pack(values: [Term?], unsearched: Size) -> Packed {
  var codes = Map<Term, u32>()
  planes = planes_of(values.map(value => {
    next_code = u32(codes.size + 1)
    if value is some(term) { codes.get_or_insert(term, next_code) } else { 0 }
  }))

  terms: List<Term> = [Term(unsearched)]
  Packed { part_counts: planes.count_codes(codes.size + 1), planes, terms: terms + codes.keys() }
}

fn Plant.has_all(self, part: Size, terms: [Term]) -> Bool {
  terms.all(term => {
    value = @values[@table.attribute_of[term]][part]
    if term < @table.circumstance_count { value == term } else { value is not none }
  })
}

fn Plant.count(self, terms: [Term]) -> Size {
  var count = 0
  for part in 0..@values[0].size { count += Int(@has_all(part, terms)) }
  count
}

// Takes most terms from one part, so that the combination is seldom empty.
fn Plant.random_terms(
  self,
  edit rng: random.Rng,
  first_attribute: Size,
  max_size: Size = 5,
) -> List<Term> {
  part = rng.below(@values[0].size)
  List.filled_by(1 + rng.below(max_size), i => {
    attribute = if i == 0 { first_attribute } else { rng.below(value_counts.size) }
    value = @values[attribute][if rng.below(8) == 0 { 0 } else { part }]
    if value is some(term) and term < @table.circumstance_count and rng.below(6) != 0 {
      return term
    }

    Term(@table.circumstance_count + attribute)
  })
}

fn padded(terms: [Term]) -> Terms {
  last = terms.size - 1
  [terms[0], terms[min(1, last)], terms[min(2, last)], terms[min(3, last)], terms[last]]
}

const unlimited = Int.max_value()

// Each query is tagged with its combination's position. Only a report counts five terms.
fn Table.branches_of(self, combinations: [List<Term>]) -> List<Branch> {
  var branches = Map<Term, Branch>()
  for tag, terms in combinations {
    if terms.size == 5 { continue }
    [first, a, b, c, _] = padded(terms)
    branches.get_or_insert(first, Branch(first)).queries
      .push(Query { others: [a, b, c], tag, room: unlimited })
  }

  branches.values().sorted_by(branch => @attribute_of[branch.first])
}

// Counts them both for a report and as the search does.
fn Table.expect_counts(self, combinations: [List<Term>], expected: [Size]) {
  expect @count_parts(combinations.map(terms => padded(terms))) == expected

  var branches = @branches_of(combinations)
  @count_while_room(edit branches)
  counts =
    branches.flat_map(branch => branch.queries.map(query => (query.tag, unlimited - query.room)))
  searched = List<Size>.filled_by(expected.size, i => i).filter(i => combinations[i].size < 5)
  expect counts.sorted() == searched.map(i => (i, Int(expected[i])))
}

test "every combination's parts are counted" {
  seed = u64(each(0..3))
  plant = random_plant(seed, [5, 0, 1, 2])
  var rng = random.new(seed)
  combinations = List.filled_by(200, i => plant.random_terms(edit rng, i % value_counts.size))
  plant.table.expect_counts(combinations, combinations.map(terms => plant.count(terms)))
}

test "so are those in a block of several tiles" {
  plant = random_plant(5, [2 * tile_length + 5])
  var rng = random.new(6)
  combinations = List.filled_by(28, i => plant.random_terms(edit rng, i % value_counts.size))
  plant.table.expect_counts(combinations, combinations.map(terms => plant.count(terms)))
}

test "so are those of branches that are worth narrowing to" {
  attribute = each(0..value_counts.size)
  plant = random_plant(3, [7, 1])
  var rng = random.new(4)
  distinct = List
    .filled_by(60, _ => plant.random_terms(edit rng, attribute))
    .filter(terms => terms[0] < plant.table.circumstance_count)
  counts = distinct.map(terms => plant.count(terms))
  plant.table.expect_counts(distinct.repeat(100), counts.repeat(100))
}

// The table sets the parts aside, and the plain lists forget their values.
fn Plant.set_aside(edit self, terms: [Term]) {
  var lost = List<Size>.filled(@table.circumstance_count, 0)
  for part in 0..@values[0].size {
    if not @has_all(part, terms) { continue }
    for edit own in @values {
      if own[part].take() is some(term) and term < lost.size { lost[term] += 1 }
    }
  }

  expect lost.sum() > 0 and @table.set_aside(terms) == lost
}

// These are the commonest values of the first three attributes, and their parts overlap.
const set_aside: List<List<Term>> = [[0, 41], [2], [41]]

test "parts that are set aside aren't counted, in any block or tile" {
  var plant = random_plant(7, [2 * tile_length + 5, 0, 3]), rng = random.new(8)
  for terms in set_aside { plant.set_aside(terms) }
  combinations = List.filled_by(28, i => plant.random_terms(edit rng, i % value_counts.size))
  plant.table.expect_counts(combinations, combinations.map(terms => plant.count(terms)))
}

test "nor are they in a branch that's narrowed" {
  attribute = each(0..value_counts.size)
  var plant = random_plant(3, [7, 1]), rng = random.new(4)
  distinct = List
    .filled_by(60, _ => plant.random_terms(edit rng, attribute))
    .filter(terms => terms[0] < plant.table.circumstance_count and terms.size <= 4)
  for terms in set_aside { plant.set_aside(terms) }
  counts = distinct.map(terms => plant.count(terms))
  plant.table.expect_counts(distinct.repeat(100), counts.repeat(100))
}

test "a query is dropped exactly when its parts use up its room" {
  attribute = each(0..value_counts.size)
  plant = random_plant(1, [5, 1, 2])
  var rng = random.new(2)
  combinations = List.filled_by(100, _ => plant.random_terms(edit rng, attribute, 4))
  var branches = plant.table.branches_of(combinations)
  for edit branch in branches {
    for edit query in branch.queries {
      query.room = max(1, plant.count(combinations[query.tag]) + query.tag % 3 - 1)
    }
  }

  plant.table.count_while_room(edit branches)
  left = branches.flat_map(branch => branch.queries.map(query => (query.tag, query.room)))
  expected = List
    .filled_by(100, tag => (Size(tag), 1))
    .filter(((tag, _)) => { tag % 3 == 2 or plant.count(combinations[tag]) == 0 })

  expect left.sorted() == expected
}
