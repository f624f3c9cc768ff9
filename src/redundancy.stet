// Decides whether fewer circumstances select exactly the same parts as a combination does.
//
// They needn't be some of its own: one lot may have gone to just the parts that one machine made at
// night. But each has to *cover* the finding, which means that all of its parts have it. So:
// 1. `shared_by_failures` lists the circumstances that all of its failed parts have.
// 2. `worth_counting` drops those candidates that can't help to make a twin.
// 3. `keep_covering` counts the rest among all the parts, and keeps those that cover it.
// 4. `have_simpler_twins` tries each shorter choice of those, which is called a rival.
part proofs/redundancy

import parallel
import ./bits
import ./counts { Counts }
import ./index { Attribute, Index }
import ./ranking { Combination, Finding, Ranking }

const max_checked_at_once = 4096
const max_quickly_checked = 8  // covering circumstances
const max_with_spares = 24     // Among this few, it's quicker to try spares than to find them.

// Whether fewer circumstances select exactly the same parts.
pub spec fn has_simpler_twin(index: Index, combination: [Size]) -> Bool {
  opaque
  any twin: List<Size> { is_simpler_twin(index, twin, combination) }
}

spec fn is_simpler_twin(index: Index, twin: [Size], combination: [Size]) -> Bool {
  index.is_combination(twin)
    and twin.size < combination.size
    and index.implies(twin, combination)
    and index.implies(combination, twin)
}

spec fn is_equal_twin(index: Index, twin: [Size], combination: [Size]) -> Bool {
  twin != combination
    and twin.size == combination.size
    and index.implies(twin, combination)
    and index.implies(combination, twin)
}

// What the proofs here assume: the index is consistent, and a finding has its true counts.
pub spec fn is_genuine(index: Index, combination: [Size], counts: Counts) -> Bool {
  index.is_consistent()
    and index.is_combination(combination)
    and index.are_direct_counts(combination, counts)
}

pub spec fn is_simplest(index: Index, finding: Finding) -> Bool {
  not is_genuine(index, finding.combination, finding.counts)
    or not has_simpler_twin(index, finding.combination)
}

pub spec fn are_simplest(index: Index, findings: [Finding]) -> Bool {
  every finding in findings { is_simplest(index, finding) }
}

// Offers the findings that have no simpler twin. Those that are too weak to get a place after the
// others have been offered aren't checked.
pub fn offer_unless_redundant(index: Index, edit ranking: Ranking, take findings: List<Finding>) {
  claim if are_simplest(index, old ranking.findings) { are_simplest(index, ranking.findings) }

  findings.sort_with((a, b) => a.outranks(b, index.total))
  var checked = 0, offered = 0
  while checked < findings.size and offered < ranking.places {
    invariant if are_simplest(index, old ranking.findings) { are_simplest(index, ranking.findings) }

    count = min(max(ranking.places - offered, checked), max_checked_at_once)
    batch = findings[checked..].first_items(count)
    for i, has_twin in have_simpler_twins(index, batch) {
      if has_twin { continue }
      ranking.offer(batch[i].combination, batch[i].counts)
      offered += 1
    }

    checked += batch.size
  }

  ranking.settle()
}

// Lists the other combinations that are just as short as a finding and select exactly its parts, in
// the order of ties. The finding mustn't have a simpler twin.
pub fn equal_twins(index: Index, finding: Finding) -> List<Combination> {
  claim if is_genuine(index, finding.combination, finding.counts) {
    every twin in result { is_equal_twin(index, twin, finding.combination) }
  }

  (combination, counts) = (finding.combination, finding.counts)
  candidates = without_spares(index, finding, shared_by_failures(index, finding))
  covering = keep_covering(index, [copy finding], [candidates])[0]
  rivals = choices(covering, combination.size)
    .filter(rival => rival != combination and has_no_other_failure(index, rival, combination))
  var twins = List<Combination>()
  for i, rival_counts in index.count(rivals) {
    proof compares_equal_rival(index, finding, covering, rivals[i], rival_counts)
    if rival_counts == counts { twins.push(rivals[i]) }
  }

  twins.sorted()
}

// Returns the circumstances that all of a finding's failed parts have. One that every part has
// is no use to a rival, so it's left out unless it's the finding's own.
pub fn shared_by_failures(index: Index, finding: Finding) -> List<Size> {
  claim are_distinct(result) and every own in result { own < index.circumstances.size }
  claim if is_genuine(index, finding.combination, finding.counts) {
    misses_none(index, finding.combination, result)
  }

  failed = index.select_failed(finding.combination)
  part = failed.first() else panic("a finding has failures")
  var covering = List<Size>()
  for attribute in index.attributes {
    if attribute.circumstance_count == 0 or attribute.failed_slots.at(part) == 0 { continue }
    circumstance = attribute.first + attribute.failed_slots.at(part) - 1
    is_universal = index.circumstances[circumstance].counts == index.total
    if finding.combination.has(circumstance)
        or (not is_universal and failed.is_within(index.failures[circumstance])) {
      covering.push_unique(circumstance)
    }
  }

  proof considers_all(index, finding, part, covering)
  covering
}

// Returns the candidates for a simpler twin, or none if the finding surely has no such twin. If
// there are few rivals, their failures nearly always rule them all out, with nothing to count.
fn worth_counting(index: Index, finding: Finding) -> List<Size> {
  claim are_candidates(index, finding, result)

  if finding.combination.size == 1 { return [] }

  candidates = shared_by_failures(index, finding)
  if candidates.size > max_quickly_checked { return without_spares(index, finding, candidates) }

  rivals = choices(candidates, finding.combination.size - 1)
  proof lists_rival(index, finding, candidates, rivals)
  if rivals.any(rival => has_no_other_failure(index, rival, finding.combination)) {
    candidates
  } else {
    []
  }
}

// A twin needs any of a finding's circumstances that the other candidates can't make up for, such
// as its lot. So it has no use for one that all of that lot's parts have, such as a silent alarm.
fn without_spares(index: Index, finding: Finding, candidates: [Size]) -> List<Size> {
  proved require are_distinct(candidates)
    and every own in candidates { own < index.circumstances.size }
  claim are_distinct(result) and every own in result { candidates.has(own) }
  claim if is_genuine(index, finding.combination, finding.counts)
      and misses_none(index, finding.combination, candidates) {
    misses_only_spares(index, finding.combination, result)
  }

  combination = finding.combination
  if candidates.size <= max_with_spares or combination.size <= 2 { return candidates }

  var needed = List<Size>()
  for own in combination {
    invariant if is_genuine(index, combination, finding.counts)
        and misses_none(index, combination, candidates) {
      every one in needed { is_needed(index, combination, one) }
    }

    rest = candidates.filter(other => other != own)
    if has_no_other_failure(index, rest, combination) { continue }
    proof needs_own(index, finding, candidates, own, rest)
    needed.push(own)
  }

  if needed.is_empty() { return candidates }

  alone = index.count([copy needed])[0]
  joined = index.count(candidates.map(other => needed + [other]))
  var kept = List<Size>()
  for i, other in candidates {
    invariant are_distinct(kept) and every own in kept { candidates[..i].has(own) }
    invariant if is_genuine(index, combination, finding.counts)
        and misses_none(index, combination, candidates) {
      every seen in candidates[..i] { kept.has(seen) or is_spare(index, combination, seen) }
    }

    proof finds_spare(index, finding, needed, alone, other, joined[i])
    if combination.has(other) or joined[i] != alone { kept.push(other) }
  }

  kept
}

// Returns, of each finding's candidates, those that all of its parts have. They're all counted
// together, each joined to its finding.
pub fn keep_covering(
  index: Index,
  findings: [Finding],
  candidates: [List<Size>],
) -> List<List<Size>> {
  proved require candidates.size == findings.size
    and every own in candidates { are_distinct_circumstances(index, own) }
  claim result.size == findings.size and every i, finding in findings {
    are_all_that_cover(index, finding, candidates[i], result[i])
  }

  var extended = List<Combination>(), starts = List<Size>()
  for i, finding in findings {
    invariant starts.size == i and every j, start in starts {
      lists_extensions(extended, start, findings[j].combination, candidates[j])
    }

    starts.push(extended.size)
    extended.append(
      others_among(candidates[i], finding.combination).map(other => finding.combination + [other])
    )
  }

  counts = index.count(extended)
  List.filled_by(findings.size, i => {
    with_same_counts(index, findings[i], candidates[i], counts[starts[i]..])
  })
}

fn others_among(candidates: [Size], combination: [Size]) -> List<Size> {
  claim result == others_of(candidates, combination)

  candidates.filter(other => not combination.has(other))
}

// `counts` begins with those of the finding joined by each of the other candidates in turn.
fn with_same_counts(
  index: Index,
  finding: Finding,
  candidates: [Size],
  counts: [Counts],
) -> List<Size> {
  proved require are_distinct_circumstances(index, candidates)
    and are_extended_counts(index, finding.combination, candidates, counts)
  claim are_all_that_cover(index, finding, candidates, result)

  var covering = List<Size>(), next = 0
  for done, other in candidates {
    invariant next == others_of(candidates[..done], finding.combination).size
    invariant are_distinct(covering) and every kept in covering { candidates[..done].has(kept) }
    invariant if is_genuine(index, finding.combination, finding.counts) {
      every seen in candidates[..done] {
        covering.has(seen) == index.implies(finding.combination, [seen])
      }
    }

    if finding.combination.has(other) {
      covering.push(other)
      continue
    }

    proof is_next_other(candidates, finding.combination, done)
    proof compares_extension(index, finding, other, counts[next])
    if counts[next] == finding.counts { covering.push(other) }
    next += 1
  }

  covering
}

// Says for each finding whether it has a simpler twin. A rival selects at least the same parts, and
// selects exactly them if its counts are the same.
fn have_simpler_twins(index: Index, findings: [Finding]) -> List<Bool> {
  claim result.size == findings.size
  claim every i, finding in findings {
    if is_genuine(index, finding.combination, finding.counts) {
      result[i] == (finding.counts == index.total or has_simpler_twin(index, finding.combination))
    }
  }

  candidates = parallel.map(findings, finding => worth_counting(index, finding))
  covering = keep_covering(index, findings, candidates)
  prove every i, finding in findings { is_covered(index, finding, covering[i]) } by {
    finds_rival(index, finding, covering[i])
  }

  var has_twin =
    List.filled_by(findings.size, i => has_single_twin(index, findings[i], covering[i]))

  // A twin stays one if it's joined by the finding's own circumstances, so it's enough to try
  // rivals with one fewer than the finding. A tiny finding has a great many, so they're tried in
  // rounds.
  var rivals = List<Rival>()
  most_covering = covering.map(own => own.size).max() else 0
  for last in 0..most_covering {
    for i, finding in findings {
      invariant are_fair(index, findings, rivals, has_twin)
      invariant every j, own in findings {
        is_settled(
          index,
          own,
          covering[j],
          if j < i { last + 1 } else { last },
          is_caught(index, findings, j, rivals, has_twin),
        )
      }

      if has_twin[i] or finding.combination.size <= 2 or last >= covering[i].size { continue }
      add_rivals(index, findings, i, covering[i][..last + 1], edit rivals)
      if rivals.size >= max_checked_at_once {
        mark_twins(index, findings, rivals.take(), edit has_twin)
      }
    }
  }

  mark_twins(index, findings, rivals, edit has_twin)
  has_twin
}

fn has_single_twin(index: Index, finding: Finding, covering: [Size]) -> Bool {
  proved require is_covered(index, finding, covering)
  claim is_fair(index, finding, result) and is_settled(index, finding, covering, 0, result)

  counts = finding.counts
  proof compares_singles(index, finding, covering)
  counts == index.total or covering.any(rival => index.circumstances[rival].counts == counts)
}

type Rival { finding: Size, combination: Combination }

// Lists a finding's rivals that end with the last of these circumstances, unless they fail
// elsewhere.
fn add_rivals(
  index: Index,
  findings: [Finding],
  finding: Size,
  covering: [Size],
  edit rivals: List<Rival>,
) {
  spec own = findings[finding]
  proved require finding < findings.size
    and covering.size > 0
    and own.combination.size >= 2
    and all_cover(index, own, covering)
  claim (old rivals).is_prefix_of(rivals)
  claim every rival in rivals[(old rivals).size..] { is_rival(index, findings, rival) }
  claim if is_genuine(index, own.combination, own.counts)
      and has_rival(index, own.combination, covering) {
    has_rival(index, own.combination, covering[..covering.size - 1])
      or lists_twin(index, findings, finding, rivals)
  }

  last = covering.size - 1
  all = choices(covering[..last], findings[finding].combination.size - 2)
  for done, earlier in all {
    invariant not is_genuine(index, own.combination, own.counts)
      or lists_twin(index, findings, finding, rivals)
      or every i in 0..done {
        not index.implies(all[i] + [covering[last]], own.combination)
      }

    combination = earlier + [covering[last]]
    proof chooses_members(earlier, covering[..last])
    proof weighs_rival(index, own, covering, combination)
    if has_no_other_failure(index, combination, findings[finding].combination) {
      rivals.push(Rival { finding, combination })
    }
  }

  proof ends_with_last(index, own.combination, covering, all)
}

fn mark_twins(index: Index, findings: [Finding], rivals: [Rival], edit has_twin: [Bool]) {
  proved require are_fair(index, findings, rivals, has_twin)
  claim are_fair(index, findings, [], has_twin)
  claim every i, finding in findings {
    has_twin[i]
      or not is_genuine(index, finding.combination, finding.counts)
      or not is_caught(index, findings, i, rivals, old has_twin)
  }

  all = index.count(rivals.map(rival => rival.combination))
  for i, counts in all {
    finding = rivals[i].finding
    proof compares_rival(index, findings[finding], rivals[i].combination, counts)
    if counts == findings[finding].counts { has_twin[finding] = true }
  }
}

// Returns every way to choose this many of the circumstances.
fn choices(circumstances: [Size], count: Size) -> List<Combination> {
  claim every choice: List<Size> {
    result.has(choice) == (choice.size == count and is_choice(choice, circumstances))
  }

  if count == 0 { return [[]] }

  var all = List<Combination>()
  for i, last in circumstances {
    invariant every choice: List<Size> {
      all.has(choice) == (choice.size == count and is_choice(choice, circumstances[..i]))
    }

    all.append(choices(circumstances[..i], count - 1).map(earlier => earlier + [last]))
  }

  all
}

// Whether each failed part that the rival selects is one that the combination does.
fn has_no_other_failure(index: Index, rival: [Size], combination: [Size]) -> Bool {
  claim if rival.size > 0 and index.failures_imply(rival, combination) { result }

  rarest = rival.min_by(own => index.circumstances[own].counts.failed) else return false
  index.failures[rarest].parts.all_words((position, word) => {
    selected = narrow_word(index, rival, position, word)
    if selected == 0 { return true }

    shared = narrow_word(index, combination, position, selected)
    proof keeps_all_bits(index, rival, combination, position, selected, shared)
    shared == selected
  })
}

inline fn narrow_word(index: Index, combination: [Size], position: u32, word: u64) -> u64 {
  claim every b in 0..64 {
    has_bit(result, b)
      == (has_bit(word, b) and index.failure_has_all(64 * position + b, combination))
  }

  var shared = word
  for circumstance in combination { shared &= index.failures[circumstance].word_at(position) }

  shared
}
