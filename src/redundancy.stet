// Decides whether fewer circumstances select exactly the same parts as a combination does.
//
// They needn't be some of its own: one lot may have gone to just the parts that one machine made at
// night. The failed parts rule out nearly every rival, and the few that have the same failures are
// then counted together.
import parallel
import ./index { Index }
import ./ranking { Combination, Finding, Ranking, rank_key }

const max_checked_at_once = 4096

// Offers the findings that have no simpler twin. Those that are too weak to get a place after the
// others have been offered aren't checked.
pub fn offer_unless_redundant(index: Index, edit ranking: Ranking, take findings: List<Finding>) {
  findings.sort_by(found => rank_key(found))
  var checked = 0, offered = 0
  while checked < findings.size and offered < ranking.places {
    count = min(max(ranking.places - offered, checked), max_checked_at_once)
    batch = findings[checked..].first_items(count)
    for i, has_twin in have_simpler_twins(index, batch) {
      if has_twin { continue }
      ranking.offer(batch[i].combination, batch[i].counts)
      offered += 1
    }

    checked += batch.size
  }

  ranking.settle()
}

// Says so for each finding.
fn have_simpler_twins(index: Index, findings: [Finding]) -> List<Bool> {
  covering = parallel.map(findings, found => covering_failures(index, found))
  var has_twin = findings.map(found => found.counts == index.total)

  // A twin stays one if it's joined by any of the finding's own circumstances, so it's enough to
  // try rivals with one fewer than the finding. But single ones are few, and settle the tiny
  // findings that have the most rivals.
  mark_twins(index, findings, edit has_twin, parallel.filled_by(findings.size, i => {
    found = findings[i]
    if found.combination.size == 1 { return [] }
    covering[i]
      .filter(rival => index.circumstances[rival].counts == found.counts)
      .map(rival => [rival])
  }))

  mark_twins(index, findings, edit has_twin, parallel.filled_by(findings.size, i => {
    combination = findings[i].combination
    if has_twin[i] or combination.size <= 2 { return [] }
    choices(covering[i], combination.size - 1)
      .into_filtered(rival => { has_no_other_failure(index, rival, combination) })
  }))

  has_twin
}

// Returns the circumstances that all of a finding's failed parts have. One that every part has
// is no use to a rival, so it's left out unless it's the finding's own.
fn covering_failures(index: Index, finding: Finding) -> List<Size> {
  if finding.combination.size == 1 { return [] }

  failed = index.select_failed(finding.combination)
  part = failed.first() else panic("a finding has failures")
  var covering = List<Size>()
  for attribute in index.attributes {
    if attribute.circumstance_count == 0 or attribute.failed_slots.at(part) == 0 { continue }
    circumstance = attribute.first + attribute.failed_slots.at(part) - 1
    is_universal = index.circumstances[circumstance].counts == index.total
    if finding.combination.has(circumstance)
        or (not is_universal and failed.is_within(index.failures[circumstance])) {
      covering.push(circumstance)
    }
  }

  covering
}

// Returns every way to choose this many of the circumstances.
fn choices(circumstances: [Size], count: Size) -> List<Combination> {
  if count == 0 { return [[]] }

  var all = List<Combination>()
  for i, last in circumstances {
    for earlier in take choices(circumstances[..i], count - 1) { all.push(earlier + [last]) }
  }

  all
}

// Whether each failed part that the rival selects is one that the combination does.
fn has_no_other_failure(index: Index, rival: [Size], combination: [Size]) -> Bool {
  rarest = rival.min_by(own => index.circumstances[own].counts.failed) else return false
  index.failures[rarest].parts.all_words((position, word) => {
    selected = narrow_word(index, rival, position, word)
    selected == 0 or narrow_word(index, combination, position, selected) == selected
  })
}

inline fn narrow_word(index: Index, combination: [Size], position: u32, word: u64) -> u64 {
  var shared = word
  for circumstance in combination { shared &= index.failures[circumstance].word_at(position) }
  shared
}

// A rival is a twin if it has the finding's counts, and so has it with any one of the finding's
// circumstances added. For then its parts are all among the finding's, and are as many.
fn mark_twins(
  index: Index,
  findings: [Finding],
  edit has_twin: [Bool],
  rivals: [List<Combination>],
) {
  rival_counts = index.count(rivals.flatten())
  var next = 0, checks = List<Combination>(), claims = List<(Size, Size)>()
  for i, finding in findings {
    for rival in rivals[i] {
      next += 1
      if rival_counts[next - 1] != finding.counts { continue }

      added = finding.combination.filter(own => not rival.has(own))
      for own in added { checks.push(rival + [own]) }
      claims.push((i, added.size))
    }
  }

  check_counts = index.count(checks)
  next = 0
  for (i, check_count) in claims {
    if check_counts[next..next + check_count].all(counts => counts == findings[i].counts) {
      has_twin[i] = true
    }

    next += check_count
  }
}
