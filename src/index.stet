// The bit columns of every circumstance, such as "machine is M3".
//
// Each circumstance has two. One is of the failed parts alone. Failures are usually rare, so those
// columns are short, and the search can abandon most branches without looking at a part that
// passed. The other is of all the parts, and stays packed in the table until it's counted.
part proofs/index

import parallel
import ./bits { Column, Dealer, Selection, count_where }
import ./block { Block }
import ./codes { Codes }
import ./counts { Counts, Minimum }
import ./planes { Planes, count_first, vector_bits }
import ./sheet { Heading }
import ./tally { Packed, PackedBlock, Table, Term, Terms, length_of }

pub data Attribute {
  name: Text,
  missing: Size,  // how many parts have no value, including any that are set aside
  // Its circumstances are `first..first + circumstance_count`.
  first: Size,
  circumstance_count: Size,
  // Each failed part's circumstance, counting from 1, or 0 if it has none that's searched.
  failed_slots: Frozen<Codes>,
}

pub data Circumstance { attribute: Size, value: Text, counts: Counts }

// Circumstances are in order of attribute and then of value, whatever order the rows came in. A
// part that isn't chosen is counted in `skipped`, and a chosen one with no result in
// `without_result`, and nowhere else. One that's been set aside is in no column, no circumstance's
// counts and not the total.
pub data Index {
  attributes: List<Attribute>,
  circumstances: List<Circumstance>,
  failures: List<Column>,  // each term's failed parts
  failure_count: Size,     // how many parts those columns are drawn from
  table: Table,
  total: Counts,
  without_result: Size,
  skipped: Size,
}

// A circumstance that's below the minimum is left out, since no combination with it could meet it.
pub fn Index.build(headings: [Heading], take blocks: List<Block>, minimum: Minimum) -> Index {
  var total = Counts {}
  for block in blocks { total = total.plus(block.counts) }
  without_result = blocks.sum(block => block.without_result)
  merged = parallel.filled_by(headings.size, attribute => merge(blocks, attribute, total, minimum))

  circumstance_count = merged.sum(one => one.circumstances.size)
  unsearched = Term(circumstance_count + headings.size)
  var attributes = List<Attribute>(), circumstances = List<Circumstance>()
  var failures = List<Column>(), known_failures = List<Column>()
  var packed = List.filled(blocks.size, List<Packed>())
  for attribute, one in take merged {
    first = Term(circumstances.size)
    for number, edit block in blocks {
      edit coded = block.attributes[attribute]
      terms = one.slots[number].map(slot => if slot == 0 { unsearched } else { first + slot - 1 })
      packed[number].push(Packed {
        planes: replace(edit coded.planes, Planes {}),
        terms,
        part_counts: coded.part_counts.take(),
      })
    }

    attributes.push(Attribute {
      name: headings[attribute].name,
      missing: total.parts() - one.known,
      first,
      circumstance_count: one.circumstances.size,
      failed_slots: Frozen.of(take one.failed_slots),
    })

    circumstances.append(take one.circumstances)
    failures.append(take one.failures)
    known_failures.push(take one.known_failures)
  }

  failures.append(known_failures)
  attribute_of = circumstances.map(found => found.attribute)
    + List<Size>.filled_by(headings.size, attribute => attribute)
  var table = Table { blocks: [], circumstance_count, attribute_of }
  for own in take packed {
    table.blocks.push(PackedBlock { attributes: Frozen.of(own) })
  }

  Index {
    attributes,
    circumstances,
    failures,
    failure_count: total.failed,
    table,
    total,
    without_result,
    skipped: blocks.sum(block => block.skipped),
  }
}

// One attribute, over all the blocks. `slots[block][code]` is as in `Attribute.failed_slots`.
type Merged {
  circumstances: List<Circumstance> = [],
  known: Size,
  slots: List<List<u32>>,
  failed_slots: Codes = Codes(),
  failures: List<Column> = [],
  known_failures: Column,
}

spec fn failed_codes_of(blocks: [Block], attribute: Size) -> [u32] {
  blocks.flat_map(block => if block.attributes.get(attribute) is some(coded) {
    coded.failed_codes.items()
  } else {
    []
  })
}

fn merge(blocks: [Block], attribute: Size, total: Counts, minimum: Minimum) -> Merged {
  // A failed part whose value is missing is in none of the attribute's columns.
  claim every part, code in failed_codes_of(blocks, attribute) {
    code != 0
      or (not result.known_failures.parts.has(part)
        and every column in result.failures { not column.parts.has(part) })
  }

  known = blocks.sum(block => block.attributes[attribute].known)
  circumstances = frequent_circumstances(blocks, attribute, minimum)
  if circumstances.is_empty() {
    return Merged { known, slots: blocks.map(_ => []), known_failures: Column(Selection(), 0) }
  }

  var slot_of = Map<Text, u32>()
  for i, found in circumstances { slot_of[found.value] = u32(i + 1) }
  slots = blocks.map(block => {
    var by_code: List<u32> = [0]
    for value in block.attributes[attribute].values { by_code.push(slot_of.get(value) else 0) }
    by_code
  })

  prove every by_code in slots { by_code.first() == 0 }

  var failed_slots = Codes(), dealer = Dealer(circumstances.size + 1), missing = Selection()
  var part = 0
  for number, block in blocks {
    spec earlier = failed_codes_of(blocks[..number], attribute)

    invariant part == earlier.size and sets_aside_missing(earlier, dealer.dealt, missing)

    codes = block.attributes[attribute].failed_codes.list()
    for done, code in codes {
      invariant part == earlier.size + done
        and sets_aside_missing(earlier + codes[..done], dealer.dealt, missing)

      slot = slots[number][code]
      failed_slots.push(slot)
      dealer.deal(slot)
      if code == 0 { missing.add(part) }
      part += 1
    }
  }

  failed_slots.shrink_to_fit()
  var failures = dealer.finish()
  failures.remove(0)
  known_failures = Column.without(missing, total.failed)
  Merged { circumstances, known, slots, failed_slots, failures, known_failures }
}

fn frequent_circumstances(
  blocks: [Block],
  attribute: Size,
  minimum: Minimum,
) -> List<Circumstance> {
  // The empty value, which stands for all that weren't on a shortlist, is never searched.
  claim every found in result { not found.value.is_empty() }

  // An attribute is only left crowded if none of its values has enough failures.
  if blocks.any(block => block.attributes[attribute].is_crowded) { return [] }

  var counts_of = Map<Text, Counts>()
  for block in blocks {
    coded = block.attributes[attribute]
    var failed = List.filled(coded.part_counts.size, 0)
    for code in coded.failed_codes.list() { failed[code] += 1 }
    for i, value in coded.values {
      edit counts = counts_of.get_or_insert(value, Counts {})
      counts.failed += failed[i + 1]
      counts.passed += coded.part_counts[i + 1] - failed[i + 1]
    }
  }

  var frequent = List<Circumstance>()
  for value, counts in counts_of {
    if not value.is_empty() and counts.meets(minimum) {
      frequent.push(Circumstance { attribute, value, counts })
    }
  }

  frequent.sort_by(found => found.value[..])
  frequent
}

// From now on, it's searched and counted as if the file didn't have this combination's parts. Each
// circumstance keeps its position, even if it falls below the minimum.
pub fn Index.set_aside(edit self, combination: List<Size>) {
  // Exactly the combination's parts go, passed and failed alike.
  claim any lost: Counts {
    (old self).are_direct_counts(combination, lost)
      and @total.failed == (old @total).failed - lost.failed
      and @total.passed == (old @total).passed - lost.passed
  }

  claim @table.blocks.size == (old @table).blocks.size
    and every number, block in (old @table).blocks {
      every part in 0..length_of(block) * vector_bits {
        @table.blocks[number].is_left(part)
          == (block.is_left(part) and not (old self).has_all(block, part, combination))
      }
    }

  claim @failures.size == (old @failures).size and every term, column in old @failures {
    every part: Size {
      @failures[term].parts.has(part)
        == (column.parts.has(part) and not (old self).failure_has_all(part, combination))
    }
  }

  @total = @total.minus(@count([combination])[0])
  lost_failures = Column(@select_failed(combination), @failure_count)
  @failures.parallel_each((_, edit column) => column.subtract(lost_failures))
  lost_parts = @table.set_aside(combination.map(term => Term(term)))
  for term, edit found in @circumstances {
    failed = @failures[term].parts.count()
    found.counts = Counts { failed, passed: found.counts.parts() - lost_parts[term] - failed }
  }
}

// Returns the term for the parts whose value of the attribute isn't missing.
pub fn Index.known(self, attribute: Size) -> Size { @circumstances.size + attribute }

pub spec fn Index.has_all(self, block: PackedBlock, part: Int, terms: [Size]) -> Bool {
  every term in terms { term < 1 << 32 and @table.has(block, part, Term(term)) }
}

pub spec fn Index.failure_has_all(self, part: Int, terms: [Size]) -> Bool {
  every term in terms { term < @failures.size and @failures[term].parts.has(part) }
}

pub spec fn Index.parts_in(self, block: PackedBlock, terms: [Size]) -> Int {
  count_first(length_of(block) * vector_bits, part => @has_all(block, part, terms))
}

// Whether these are what you'd get by testing each part in turn for all the terms.
pub spec fn Index.are_direct_counts(self, terms: [Size], counts: Counts) -> Bool {
  opaque
  counts.failed == count_where(part => @failure_has_all(part, terms))
    and counts.failed + counts.passed == @table.blocks.sum(block => @parts_in(block, terms))
}

// Whether every part that has all of some terms has all of the others too.
pub spec fn Index.implies(self, terms: [Size], others: [Size]) -> Bool {
  every block in @table.blocks {
    every part in 0..length_of(block) * vector_bits {
      not @has_all(block, part, terms) or @has_all(block, part, others)
    }
  }
}

pub spec fn Index.failures_imply(self, terms: [Size], others: [Size]) -> Bool {
  every part: Size {
    not @failure_has_all(part, terms) or @failure_has_all(part, others)
  }
}

pub spec fn Index.is_combination(self, terms: [Size]) -> Bool {
  terms.size > 0 and every term in terms { term < @circumstances.size }
}

// Whether its fields all describe the same parts. That `build` makes it so is only tested.
pub spec fn Index.is_consistent(self) -> Bool {
  opaque
  @has_failures_among_its_parts() and @has_true_totals() and @has_true_slots()
}

spec fn Index.has_failures_among_its_parts(self) -> Bool {
  opaque
  every terms: List<Size> {
    every others: List<Size> {
      if @is_combination(terms) and @is_combination(others) and @implies(terms, others) {
        @failures_imply(terms, others)
      }
    }
  }
}

spec fn Index.has_true_totals(self) -> Bool {
  opaque
  every term: Size {
    if @circumstances.get(term) is some(found) {
      @are_direct_counts([term], found.counts)
        and (found.counts != @total
          or every other: Size { other >= @circumstances.size or @implies([other], [term]) })
    }
  }
}

spec fn Index.has_true_slots(self) -> Bool {
  opaque
  every term: Size {
    if @circumstances.get(term) is some(found) {
      found.attribute < @attributes.size and every part: Size {
        not @failure_has_all(part, [term])
          or @attributes[found.attribute].circumstance_of(part) == term
      }
    }
  }
}

pub spec fn Attribute.circumstance_of(self, failed_part: Size) -> Int? {
  slot = try @failed_slots.items().get(failed_part)
  if @circumstance_count == 0 or slot == 0 { none } else { @first + slot - 1 }
}

// Returns the failed parts that have every one of these terms.
pub fn Index.select_failed(self, terms: [Size]) -> Selection {
  claim every part: Size { result.has(part) == @failure_has_all(part, terms) }

  shortest = terms.min_by(term => @failures[term].parts.word_count()) else panic("there's a term")
  var selected = copy @failures[shortest].parts
  for done, term in terms {
    invariant every part: Size {
      selected.has(part)
        == (@failures[shortest].parts.has(part) and @failure_has_all(part, terms[..done]))
    }

    if term != shortest { selected.keep_shared(@failures[term]) }
  }

  selected
}

// Counts the failed and passed parts of each combination, which has from one to five terms.
pub fn Index.count(self, combinations: [List<Size>]) -> List<Counts> {
  claim result.size == combinations.size
  claim every i, terms in combinations { @are_direct_counts(terms, result[i]) } by {
    counts_same_terms(self, terms, @rarest_first(terms), result[i])
  }

  keys = combinations.map(terms => @rarest_first(terms))
  distinct = Set.of(keys).keys().sorted_by(terms => terms[..])
  parts = @table.count_parts(distinct)
  failed = parallel.map(distinct, terms => @count_failed(terms))
  var counts_of = Map<Terms, Counts>()
  for i, terms in distinct {
    invariant every key, counts in counts_of { @are_counts_of(key, counts) }

    counts_of[terms] = Counts { failed: failed[i], passed: parts[i] - failed[i] }
  }

  keys.map(terms => counts_of[terms])
}

fn Index.count_failed(self, terms: Terms) -> Size {
  claim result == @failures_with(terms)

  selected = @select_failed(terms.map(term => Size(term)))
  proof bits.counts_alike(part => selected.has(part), part => @failure_has_each(part, terms))
  selected.count()
}

fn Index.rarest_first(self, terms: [Size]) -> Terms {
  require 1 <= terms.size <= 5
  claim are_same_terms(terms, result)

  sorted =
    terms.sorted_by(term => (@circumstances.get(term)?.counts.parts() else Int.max_value(), term))
  last = sorted.size - 1
  [
    Term(sorted[0]),
    Term(sorted[min(1, last)]),
    Term(sorted[min(2, last)]),
    Term(sorted[min(3, last)]),
    Term(sorted[last]),
  ]
}
