part of index

// Whether each part whose code is 0 was dealt to no circumstance, and is listed as missing.
spec fn sets_aside_missing(codes: [u32], dealt: [u32], missing: Selection) -> Bool {
  dealt.size == codes.size
    and every part, code in codes { code != 0 or (dealt[part] == 0 and missing.has(part)) }
}

spec fn are_same_terms(terms: [Size], key: [Term]) -> Bool {
  (every term in terms {
    any own in key { own == term }
  }) and every own in key { terms.has(own) }
}

spec fn Index.failure_has_each(self, part: Int, key: [Term]) -> Bool {
  every term in key { term < @failures.size and @failures[term].parts.has(part) }
}

spec fn Index.failures_with(self, key: [Term]) -> Int {
  count_where(part => @failure_has_each(part, key))
}

spec fn Index.are_counts_of(self, key: [Term], counts: Counts) -> Bool {
  counts.failed == @failures_with(key) and counts.failed + counts.passed == @table.parts_with(key)
}

proof fn counts_same_terms(index: Index, terms: [Size], key: [Term], counts: Counts) {
  require are_same_terms(terms, key), index.are_counts_of(key, counts)
  claim index.are_direct_counts(terms, counts)

  bits.counts_alike(
    part => index.failure_has_all(part, terms),
    part => index.failure_has_each(part, key),
  )
  prove every block in index.table.blocks {
    index.parts_in(block, terms) == index.table.parts_in(block, key)
  } by {
    planes.counts_more(
      0,
      length_of(block) * vector_bits,
      part => index.has_all(block, part, terms),
      part => index.table.has_all(block, part, key),
    )
  }
}

pub proof fn Index.implies_failures(self, terms: [Size], others: [Size]) {
  require @is_consistent(), @is_combination(terms), @is_combination(others), @implies(terms, others)
  require terms.size <= Size.max_items(), others.size <= Size.max_items()
  claim @failures_imply(terms, others)
}

pub proof fn Index.has_true_total(self, term: Size) {
  require @is_consistent(), term < @circumstances.size
  claim @are_direct_counts([term], @circumstances[term].counts)
  claim @circumstances[term].counts != @total
    or every other: Size { other >= @circumstances.size or @implies([other], [term]) }
}

pub proof fn Index.has_true_slot(self, term: Size, part: Size) {
  require @is_consistent(), term < @circumstances.size, @failure_has_all(part, [term])
  claim @attributes.get(@circumstances[term].attribute) is some(attribute)
    and attribute.circumstance_of(part) == term
}

proof fn counts_subset(count: Int, narrow: fn(Int) -> Bool, wide: fn(Int) -> Bool) {
  require 0 <= count, every part in 0..count { not narrow(part) or wide(part) }
  decreases count
  claim count_first(count, narrow) <= count_first(count, wide)
  claim (count_first(count, narrow) == count_first(count, wide))
    == every part in 0..count { narrow(part) or not wide(part) }

  if count > 0 { counts_subset(count - 1, narrow, wide) }
}

spec fn Index.implies_in(self, block: PackedBlock, terms: [Size], others: [Size]) -> Bool {
  every part in 0..length_of(block) * vector_bits {
    not @has_all(block, part, terms) or @has_all(block, part, others)
  }
}

proof fn sums_subset(index: Index, blocks: [PackedBlock], narrow: [Size], wide: [Size]) {
  require every block in blocks { index.implies_in(block, narrow, wide) }
  decreases blocks.size

  spec fewer = blocks.sum(block => index.parts_in(block, narrow))
  spec more = blocks.sum(block => index.parts_in(block, wide))
  claim fewer <= more
  claim (fewer == more) == every block in blocks { index.implies_in(block, wide, narrow) }

  if blocks.last() is some(last) {
    sums_subset(index, blocks[..blocks.size - 1], narrow, wide)
    counts_subset(
      length_of(last) * vector_bits,
      part => index.has_all(last, part, narrow),
      part => index.has_all(last, part, wide),
    )
  }
}

// A combination that has all of another's parts has no others exactly if their counts are the same.
pub proof fn Index.compares_counts(
  self,
  narrow: [Size],
  fewer: Counts,
  wide: [Size],
  more: Counts,
) {
  require @is_consistent(), @is_combination(narrow), @is_combination(wide), @implies(narrow, wide)
  require narrow.size <= Size.max_items(), wide.size <= Size.max_items()
  require @are_direct_counts(narrow, fewer), @are_direct_counts(wide, more)
  claim (fewer == more) == @implies(wide, narrow)

  unfold @are_direct_counts(narrow, fewer)
  unfold @are_direct_counts(wide, more)
  sums_subset(self, @table.blocks, narrow, wide)
  if @implies(wide, narrow) { @implies_failures(narrow, wide) }
}

pub proof fn Index.implies_each(self, terms: [Size], others: [Size]) {
  require every other in others { @implies(terms, [other]) }
  claim @implies(terms, others)
}
