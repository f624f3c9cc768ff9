part of index

// Whether each part whose code is 0 was dealt to no circumstance, and is listed as missing.
spec fn sets_aside_missing(codes: [u32], dealt: [u32], missing: Selection) -> Bool {
  dealt.size == codes.size
    and every part, code in codes { code != 0 or (dealt[part] == 0 and missing.has(part)) }
}

spec fn are_same_terms(terms: [Size], key: [Term]) -> Bool {
  (every term in terms {
    any own in key { own == term }
  }) and every own in key { terms.has(own) }
}

spec fn Index.failure_has_each(self, part: Int, key: [Term]) -> Bool {
  every term in key { term < @failures.size and @failures[term].parts.has(part) }
}

spec fn Index.failures_with(self, key: [Term]) -> Int {
  count_where(part => @failure_has_each(part, key))
}

spec fn Index.are_counts_of(self, key: [Term], counts: Counts) -> Bool {
  counts.failed == @failures_with(key) and counts.failed + counts.passed == @table.parts_with(key)
}

proof fn counts_same_terms(index: Index, terms: [Size], key: [Term], counts: Counts) {
  require are_same_terms(terms, key), index.are_counts_of(key, counts)
  claim index.are_direct_counts(terms, counts)

  bits.counts_alike(
    part => index.failure_has_all(part, terms),
    part => index.failure_has_each(part, key),
  )
  prove every block in index.table.blocks {
    index.parts_in(block, terms) == index.table.parts_in(block, key)
  } by {
    planes.counts_more(
      0,
      length_of(block) * vector_bits,
      part => index.has_all(block, part, terms),
      part => index.table.has_all(block, part, key),
    )
  }

  unfold index.are_direct_counts(terms, counts)
}
