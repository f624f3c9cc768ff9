// Decides whether fewer circumstances select exactly the same parts as a combination does.
//
// They needn't be some of its own: one lot may have gone to just the parts that one machine made at
// night. The failed parts rule out nearly every rival, and the few that have the same failures are
// then counted together.
import parallel
import ./index { Index }
import ./ranking { Combination, Finding, Ranking, rank_key }

const max_checked_at_once = 4096
const max_quickly_checked = 8  // covering circumstances

// Offers the findings that have no simpler twin. Those that are too weak to get a place after the
// others have been offered aren't checked.
pub fn offer_unless_redundant(index: Index, edit ranking: Ranking, take findings: List<Finding>) {
  findings.sort_by(found => rank_key(found))
  var checked = 0, offered = 0
  while checked < findings.size and offered < ranking.places {
    count = min(max(ranking.places - offered, checked), max_checked_at_once)
    batch = findings[checked..].first_items(count)
    for i, has_twin in have_simpler_twins(index, batch) {
      if has_twin { continue }
      ranking.offer(batch[i].combination, batch[i].counts)
      offered += 1
    }

    checked += batch.size
  }

  ranking.settle()
}

// Says so for each finding. A rival is a choice among the circumstances that cover the finding, so
// it selects at least the same parts, and selects exactly them if its counts are the same.
fn have_simpler_twins(index: Index, findings: [Finding]) -> List<Bool> {
  covering = covering_circumstances(index, findings)
  var has_twin = List.filled_by(findings.size, i => {
    counts = findings[i].counts
    counts == index.total or covering[i].any(rival => index.circumstances[rival].counts == counts)
  })

  // A twin stays one if it's joined by the finding's own circumstances, so it's enough to try
  // rivals with one fewer than the finding. A tiny finding has a great many, so they're tried in
  // rounds.
  var rivals = List<Rival>()
  most_covering = covering.map(own => own.size).max() else 0
  for last in 0..most_covering {
    for i, finding in findings {
      size = finding.combination.size
      if has_twin[i] or size <= 2 or last >= covering[i].size { continue }
      for earlier in take choices(covering[i][..last], size - 2) {
        combination = earlier + [covering[i][last]]
        if has_no_other_failure(index, combination, finding.combination) {
          rivals.push(Rival { finding: i, combination })
        }
      }

      if rivals.size >= max_checked_at_once {
        mark_twins(index, findings, rivals.take(), edit has_twin)
      }
    }
  }

  mark_twins(index, findings, rivals, edit has_twin)
  has_twin
}

type Rival { finding: Size, combination: Combination }

fn mark_twins(index: Index, findings: [Finding], rivals: [Rival], edit has_twin: [Bool]) {
  for i, counts in index.count(rivals.map(rival => rival.combination)) {
    finding = rivals[i].finding
    if counts == findings[finding].counts { has_twin[finding] = true }
  }
}

// Returns the circumstances that all of each finding's parts have, or none if it surely has no
// twin.
fn covering_circumstances(index: Index, findings: [Finding]) -> List<List<Size>> {
  var covering = parallel.map(findings, finding => {
    candidates = covering_failures(index, finding)
    if may_have_twin(index, finding.combination, candidates) { candidates } else { [] }
  })

  var extended = List<Combination>()
  for i, finding in findings {
    for other in covering[i] {
      if not finding.combination.has(other) { extended.push(finding.combination + [other]) }
    }
  }

  counts = index.count(extended)
  var next = 0
  for i, finding in findings {
    covering[i].retain(other => {
      if finding.combination.has(other) { return true }
      next += 1
      counts[next - 1] == finding.counts
    })
  }

  covering
}

// If there are few rivals, their failures nearly always rule them all out, with nothing to count.
fn may_have_twin(index: Index, combination: [Size], covering: [Size]) -> Bool {
  covering.size > max_quickly_checked or choices(covering, combination.size - 1)
    .any(rival => { has_no_other_failure(index, rival, combination) })
}

// Returns the circumstances that all of a finding's failed parts have. One that every part has
// is no use to a rival, so it's left out unless it's the finding's own.
fn covering_failures(index: Index, finding: Finding) -> List<Size> {
  if finding.combination.size == 1 { return [] }

  failed = index.select_failed(finding.combination)
  part = failed.first() else panic("a finding has failures")
  var covering = List<Size>()
  for attribute in index.attributes {
    if attribute.circumstance_count == 0 or attribute.failed_slots.at(part) == 0 { continue }
    circumstance = attribute.first + attribute.failed_slots.at(part) - 1
    is_universal = index.circumstances[circumstance].counts == index.total
    if finding.combination.has(circumstance)
        or (not is_universal and failed.is_within(index.failures[circumstance])) {
      covering.push(circumstance)
    }
  }

  covering
}

// Returns every way to choose this many of the circumstances.
fn choices(circumstances: [Size], count: Size) -> List<Combination> {
  if count == 0 { return [[]] }

  var all = List<Combination>()
  for i, last in circumstances {
    for earlier in take choices(circumstances[..i], count - 1) { all.push(earlier + [last]) }
  }

  all
}

// Whether each failed part that the rival selects is one that the combination does.
fn has_no_other_failure(index: Index, rival: [Size], combination: [Size]) -> Bool {
  rarest = rival.min_by(own => index.circumstances[own].counts.failed) else return false
  index.failures[rarest].parts.all_words((position, word) => {
    selected = narrow_word(index, rival, position, word)
    selected == 0 or narrow_word(index, combination, position, selected) == selected
  })
}

inline fn narrow_word(index: Index, combination: [Size], position: u32, word: u64) -> u64 {
  var shared = word
  for circumstance in combination { shared &= index.failures[circumstance].word_at(position) }
  shared
}
