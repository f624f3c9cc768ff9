part of redundancy

spec fn are_distinct(terms: [Size]) -> Bool {
  every j in 0..terms.size {
    every i in 0..j { terms[i] != terms[j] }
  }
}

spec fn are_distinct_circumstances(index: Index, terms: [Size]) -> Bool {
  are_distinct(terms) and every term in terms { term < index.circumstances.size }
}

// Whether `covering` is exactly the candidates that all of a genuine finding's parts have.
spec fn are_all_that_cover(
  index: Index,
  finding: Finding,
  candidates: [Size],
  covering: [Size],
) -> Bool {
  are_distinct(covering)
    and (every term in covering { candidates.has(term) })
    and if is_genuine(index, finding.combination, finding.counts) {
      every term in candidates {
        covering.has(term) == index.implies(finding.combination, [term])
      }
    }
}

// Whether it's some of the circumstances, in the same order.
spec fn is_choice(choice: [Size], circumstances: [Size]) -> Bool {
  decreases circumstances.size

  wanted = choice.last() else return true
  last = circumstances.last() else return false
  earlier = circumstances[..circumstances.size - 1]
  is_choice(choice, earlier) or (wanted == last and is_choice(choice[..choice.size - 1], earlier))
}

proof fn chooses_members(choice: [Size], circumstances: [Size]) {
  require is_choice(choice, circumstances)
  decreases circumstances.size
  claim every own in choice { circumstances.has(own) }

  if choice.size > 0 {
    spec earlier = circumstances[..circumstances.size - 1]
    if is_choice(choice, earlier) {
      chooses_members(choice, earlier)
    } else {
      chooses_members(choice[..choice.size - 1], earlier)
    }
  }
}

// Chooses `count` of the circumstances, among which are all that are wanted.
spec fn pick(circumstances: [Size], wanted: [Size], count: Int) -> [Size] {
  require circumstances.count(own => wanted.has(own)) <= count <= circumstances.size
  decreases circumstances.size
  claim result.size == count and is_choice(result, circumstances)
  claim every own in circumstances { result.has(own) or not wanted.has(own) }

  if count == 0 { return [] }
  (earlier, last) = (circumstances[..circumstances.size - 1], circumstances[circumstances.size - 1])
  if wanted.has(last) or count == circumstances.size {
    pick(earlier, wanted, count - 1) + [last]
  } else {
    pick(earlier, wanted, count)
  }
}

// Whether some choice of one circumstance fewer selects only parts that the combination does.
spec fn has_rival(index: Index, combination: [Size], circumstances: [Size]) -> Bool {
  opaque
  any rival: List<Size> { is_close_rival(index, rival, combination, circumstances) }
}

spec fn is_close_rival(
  index: Index,
  rival: [Size],
  combination: [Size],
  circumstances: [Size],
) -> Bool {
  0 < rival.size
    and rival.size == combination.size - 1
    and is_choice(rival, circumstances)
    and index.implies(rival, combination)
}

spec fn is_useful(index: Index, combination: [Size], term: Size) -> Bool {
  index.circumstances.get(term) is some(found)
    and (found.counts != index.total or combination.has(term))
}

// Whether these include every useful circumstance that all of the combination's parts have.
spec fn misses_none(index: Index, combination: [Size], circumstances: [Size]) -> Bool {
  every term: Size {
    if is_useful(index, combination, term) and index.implies(combination, [term]) {
      circumstances.has(term)
    }
  }
}

// Whether every simpler twin has this circumstance.
spec fn is_needed(index: Index, combination: [Size], term: Size) -> Bool {
  every twin: List<Size> {
    not is_simpler_twin(index, twin, combination) or twin.has(term)
  }
}

// Whether it adds nothing to some of the combination's circumstances that every simpler twin has.
spec fn is_spare(index: Index, combination: [Size], term: Size) -> Bool {
  not combination.has(term) and any needed: List<Size> {
    index.implies(needed, [term])
      and every own in needed { combination.has(own) and is_needed(index, combination, own) }
  }
}

spec fn misses_only_spares(index: Index, combination: [Size], circumstances: [Size]) -> Bool {
  every term: Size {
    if is_useful(index, combination, term) and index.implies(combination, [term]) {
      circumstances.has(term) or is_spare(index, combination, term)
    }
  }
}

proof fn needs_own(index: Index, finding: Finding, candidates: [Size], own: Size, rest: [Size]) {
  spec combination = finding.combination

  require are_distinct(candidates), candidates.size >= 2
  require every term in candidates {
    term < index.circumstances.size and (term == own or rest.has(term))
  }

  require every term in rest { candidates.has(term) }
  require rest.size == 0 or not index.failures_imply(rest, combination)

  claim if is_genuine(index, combination, finding.counts)
      and misses_none(index, combination, candidates) {
    is_needed(index, combination, own)
  } by {
    prove rest.has(candidates[0]) or rest.has(candidates[1])
    prove every twin: List<Size> {
      if is_simpler_twin(index, twin, combination) and not twin.has(own) { false }
    } by {
      prove every term in twin { index.implies(rest, [term]) } by {
        prove index.implies(combination, [term])
        prove rest.has(term) or index.implies([rest[0]], [term])
      }

      index.implies_failures(rest, combination)
    }
  }
}

proof fn finds_spare(
  index: Index,
  finding: Finding,
  needed: [Size],
  counts: Counts,
  other: Size,
  joined: Counts,
) {
  require 0 < needed.size <= 4, every own in needed { finding.combination.has(own) }
  require other < index.circumstances.size
  require index.are_direct_counts(needed, counts), index.are_direct_counts(needed + [other], joined)
  claim if is_genuine(index, finding.combination, finding.counts) {
    (joined == counts) == index.implies(needed, [other])
  } by {
    index.compares_counts(needed + [other], joined, needed, counts)
  }
}

spec fn all_cover(index: Index, finding: Finding, circumstances: [Size]) -> Bool {
  not is_genuine(index, finding.combination, finding.counts) or every term in circumstances {
    finding.combination.size > 1
      and term < index.circumstances.size
      and index.implies(finding.combination, [term])
  }
}

spec fn are_candidates(index: Index, finding: Finding, candidates: [Size]) -> Bool {
  are_distinct(candidates)
    and (every term in candidates {
      finding.combination.size != 1 and term < index.circumstances.size
    })
    and if is_genuine(index, finding.combination, finding.counts)
        and has_simpler_twin(index, finding.combination) {
          misses_only_spares(index, finding.combination, candidates)
        }
}

spec fn is_covered(index: Index, finding: Finding, covering: [Size]) -> Bool {
  all_cover(index, finding, covering)
    and if is_genuine(index, finding.combination, finding.counts)
        and has_simpler_twin(index, finding.combination) {
          has_rival(index, finding.combination, covering)
        }
}

proof fn has_no_more(distinct: [Size], all: [Size]) {
  require are_distinct(distinct)
  decreases distinct.size
  claim distinct.count(own => all.has(own)) <= all.size

  if distinct.last() is some(last) {
    spec earlier = distinct[..distinct.size - 1]
    if all.find(last) is some(at) {
      has_no_more(earlier, all.without(at))
    } else {
      has_no_more(earlier, all)
    }
  }
}

proof fn implies_spare(index: Index, combination: [Size], twin: [Size], rival: [Size], term: Size) {
  require is_spare(index, combination, term), is_simpler_twin(index, twin, combination)
  require every own in combination { rival.has(own) or not twin.has(own) }
  claim index.implies(rival, [term])
}

proof fn turns_twin_into_rival(
  index: Index,
  combination: [Size],
  circumstances: [Size],
  twin: [Size],
) {
  require index.is_consistent(),
    index.is_combination(combination),
    are_distinct(combination),
    combination.size <= Size.max_items()
  require are_distinct(circumstances),
    every term in circumstances { term < index.circumstances.size }
  require misses_only_spares(index, combination, circumstances),
    is_simpler_twin(index, twin, combination)
  claim has_rival(index, combination, circumstances)

  prove every own in combination { circumstances.has(own) }

  has_no_more(combination, circumstances)
  spec rival = pick(circumstances, twin, combination.size - 1)
  chooses_members(rival, circumstances)
  prove every term in twin { index.implies(rival, [term]) } by {
    prove index.implies(combination, [term])
    index.has_true_total(term)
    if is_spare(index, combination, term) {
      implies_spare(index, combination, twin, rival, term)
    } else {
      prove rival.has(term) or index.implies([rival[0]], [term])
    }
  }

  index.implies_each(rival, twin)
}

proof fn finds_rival(index: Index, finding: Finding, circumstances: [Size]) {
  require are_candidates(index, finding, circumstances)

  spec combination = finding.combination
  claim if is_genuine(index, combination, finding.counts) and has_simpler_twin(index, combination) {
    has_rival(index, combination, circumstances)
  } by {
    prove every twin: List<Size> {
      if is_simpler_twin(index, twin, combination) { has_rival(index, combination, circumstances) }
    } by {
      turns_twin_into_rival(index, combination, circumstances, twin)
    }
  }
}

proof fn lists_rival(index: Index, finding: Finding, candidates: [Size], rivals: [Combination]) {
  spec combination = finding.combination

  require are_candidates(index, finding, candidates)
  require every choice: List<Size> {
    rivals.has(choice) == (choice.size == combination.size - 1 and is_choice(choice, candidates))
  }

  spec is_listed = any rival in rivals {
    rival.size > 0 and index.failures_imply(rival, combination)
  }

  claim if is_genuine(index, combination, finding.counts) and has_simpler_twin(index, combination) {
    is_listed
  } by {
    finds_rival(index, finding, candidates)
    prove every rival: List<Size> {
      if is_close_rival(index, rival, combination, candidates) { is_listed }
    } by {
      chooses_members(rival, candidates)
    }
  }
}

spec fn has_considered(
  index: Index,
  combination: [Size],
  attribute: Attribute,
  part: Size,
  covering: [Size],
) -> Bool {
  every term: Size {
    if attribute.circumstance_of(part) == term
        and is_useful(index, combination, term)
        and index.failures_imply(combination, [term]) {
      covering.has(term)
    }
  }
}

proof fn considers_all(index: Index, finding: Finding, part: Size, covering: [Size]) {
  spec combination = finding.combination

  require index.failure_has_all(part, combination)
  require every attribute in index.attributes {
    has_considered(index, combination, attribute, part, covering)
  }

  claim if is_genuine(index, combination, finding.counts) {
    misses_none(index, combination, covering)
  }
}

spec fn others_of(candidates: [Size], combination: [Size]) -> [Size] {
  candidates.filter(other => not combination.has(other))
}

proof fn is_next_other(candidates: [Size], combination: [Size], at: Int) {
  require 0 <= at < candidates.size, not combination.has(candidates[at])
  claim others_of(candidates, combination).get(others_of(candidates[..at], combination).size)
    == candidates[at]
}

spec fn lists_extensions(
  extended: [Combination],
  start: Int,
  combination: [Size],
  candidates: [Size],
) -> Bool {
  0 <= start <= extended.size and every i, other in others_of(candidates, combination) {
    extended.get(start + i) is some(terms) and terms == combination + [other]
  }
}

spec fn are_extended_counts(
  index: Index,
  combination: [Size],
  candidates: [Size],
  counts: [Counts],
) -> Bool {
  every i, other in others_of(candidates, combination) {
    i < counts.size and index.are_direct_counts(combination + [other], counts[i])
  }
}

proof fn compares_extension(index: Index, finding: Finding, other: Size, counts: Counts) {
  spec extended = finding.combination + [other]

  require other < index.circumstances.size, index.are_direct_counts(extended, counts)

  claim if is_genuine(index, finding.combination, finding.counts) {
    (counts == finding.counts) == index.implies(finding.combination, [other])
  } by {
    index.compares_counts(extended, counts, finding.combination, finding.counts)
  }
}

// Whether a rival is shorter than a genuine finding, and selects at least the same parts.
spec fn may_be_twin(index: Index, finding: Finding, rival: [Size]) -> Bool {
  not is_genuine(index, finding.combination, finding.counts)
    or (index.is_combination(rival)
      and rival.size < finding.combination.size
      and index.implies(finding.combination, rival))
}

spec fn is_rival(index: Index, findings: [Finding], rival: Rival) -> Bool {
  rival.finding < findings.size and may_be_twin(index, findings[rival.finding], rival.combination)
}

spec fn is_fair(index: Index, finding: Finding, has_twin: Bool) -> Bool {
  (has_twin or finding.counts != index.total)
    and if has_twin and is_genuine(index, finding.combination, finding.counts) {
      finding.counts == index.total or has_simpler_twin(index, finding.combination)
    }
}

spec fn are_fair(index: Index, findings: [Finding], rivals: [Rival], has_twin: [Bool]) -> Bool {
  has_twin.size == findings.size
    and (every rival in rivals { is_rival(index, findings, rival) })
    and every i, finding in findings { is_fair(index, finding, has_twin[i]) }
}

spec fn lists_twin(index: Index, findings: [Finding], i: Int, rivals: [Rival]) -> Bool {
  0 <= i < findings.size and any rival in rivals {
    rival.finding == i and index.implies(rival.combination, findings[i].combination)
  }
}

// Whether a finding is known to have a twin, or will be once the rivals have been counted.
spec fn is_caught(
  index: Index,
  findings: [Finding],
  i: Int,
  rivals: [Rival],
  has_twin: [Bool],
) -> Bool {
  has_twin.get(i) == true or lists_twin(index, findings, i, rivals)
}

// Whether a finding is caught if it has a twin that has been tried after `count` rounds.
spec fn is_settled(
  index: Index,
  finding: Finding,
  covering: [Size],
  count: Size,
  is_marked: Bool,
) -> Bool {
  tried = if finding.combination.size <= 2 {
    covering
  } else {
    covering[..min(count, covering.size)]
  }

  is_marked
    or not is_genuine(index, finding.combination, finding.counts)
    or not has_rival(index, finding.combination, tried)
}

proof fn compares_rival(index: Index, finding: Finding, rival: [Size], counts: Counts) {
  require may_be_twin(index, finding, rival), index.are_direct_counts(rival, counts)
  claim if is_genuine(index, finding.combination, finding.counts) {
    (counts == finding.counts) == index.implies(rival, finding.combination)
      and (counts != finding.counts or has_simpler_twin(index, finding.combination))
  } by {
    index.compares_counts(finding.combination, finding.counts, rival, counts)
  }
}

proof fn compares_equal_rival(
  index: Index,
  finding: Finding,
  covering: [Size],
  rival: [Size],
  counts: Counts,
) {
  spec combination = finding.combination

  require is_choice(rival, covering),
    rival.size == combination.size,
    index.are_direct_counts(rival, counts)
  require not is_genuine(index, combination, finding.counts) or every term in covering {
    term < index.circumstances.size and index.implies(combination, [term])
  }

  claim if is_genuine(index, combination, finding.counts) and counts == finding.counts {
    index.implies(rival, combination) and index.implies(combination, rival)
  } by {
    chooses_members(rival, covering)
    index.implies_each(combination, rival)
    index.compares_counts(combination, finding.counts, rival, counts)
  }
}

proof fn compares_singles(index: Index, finding: Finding, covering: [Size]) {
  spec combination = finding.combination

  require all_cover(index, finding, covering)

  spec has_single = any term in covering {
    index.circumstances.get(term) is some(found) and found.counts == finding.counts
  }

  claim not has_rival(index, combination, covering[..0])

  claim if is_genuine(index, combination, finding.counts) {
    (not has_single or has_simpler_twin(index, combination))
      and (has_single or combination.size > 2 or not has_rival(index, combination, covering))
  } by {
    prove every term in covering {
      (index.circumstances[term].counts == finding.counts) == index.implies([term], combination)
        and (index.circumstances[term].counts != finding.counts
          or has_simpler_twin(index, combination))
    } by {
      compares_rival(index, finding, [term], index.circumstances[term].counts)
    }

    prove every rival: List<Size> {
      has_single or combination.size > 2 or not is_close_rival(index, rival, combination, covering)
    } by {
      chooses_members(rival, covering)
    }
  }
}

proof fn weighs_rival(index: Index, finding: Finding, covering: [Size], rival: [Size]) {
  require all_cover(index, finding, covering),
    0 < rival.size < finding.combination.size,
    every own in rival { covering.has(own) }
  claim may_be_twin(index, finding, rival)
  claim if is_genuine(index, finding.combination, finding.counts)
      and index.implies(rival, finding.combination) {
    index.failures_imply(rival, finding.combination)
  }

  if is_genuine(index, finding.combination, finding.counts) {
    index.implies_each(finding.combination, rival)
  }
}

proof fn ends_with_last(index: Index, combination: [Size], covering: [Size], all: [Combination]) {
  require covering.size > 0

  spec earlier = covering[..covering.size - 1]

  require every choice: List<Size> {
    all.has(choice) == (choice.size == combination.size - 2 and is_choice(choice, earlier))
  }

  spec is_found = has_rival(index, combination, earlier) or any choice in all {
    index.implies(choice + [covering[covering.size - 1]], combination)
  }

  claim is_found or not has_rival(index, combination, covering)
}

proof fn keeps_all_bits(
  index: Index,
  rival: [Size],
  combination: [Size],
  position: u32,
  selected: u64,
  shared: u64,
) {
  require every b in 0..64 {
    not has_bit(selected, b) or index.failure_has_all(64 * position + b, rival)
  }

  require every b in 0..64 {
    has_bit(shared, b)
      == (has_bit(selected, b) and index.failure_has_all(64 * position + b, combination))
  }

  claim if index.failures_imply(rival, combination) { shared == selected }
}
