// Finds some strong combinations quickly, so that the full search starts with a high cutoff.
//
// It extends only the strongest few combinations of each size, and counts only the extensions that
// look best. What it misses or misjudges costs time, and never changes the findings.
import parallel
import ./counts { Counts }
import ./index { Index }
import ./ranking { Combination, Finding, Ranking }
import ./redundancy { offer_unless_redundant }

const max_places = 1 << 20  // It doesn't try to fill more than this many.
const min_leads = 8
const min_tries = 32
const max_guesses_per_lead = 256

// Returns the single circumstances that the ranking admits.
pub fn singles(index: Index, ranking: Ranking) -> List<Finding> {
  var found = List<Finding>()
  for position, circumstance in index.circumstances {
    counts = circumstance.counts
    if not ranking.admits(counts) { continue }
    found.push(ranking.weigh([position], counts))
  }

  found
}

// Adds some longer combinations to a ranking of the single ones, and returns the finding in its
// last place, if they fill every place.
pub fn find_floor(index: Index, take ranking: Ranking, max_size: Size) -> Finding? {
  places = min(ranking.places, max_places)
  var leads = singles(index, ranking.empty_with_floor(none))
  for size in 2..=max_size {
    leads.sort_with((a, b) => a.outranks(b, index.total))

    // A single circumstance has many more failures to go through than a longer lead does.
    leads.truncate(min_leads + places / (if size == 2 { 128 } else { 16 }))
    try_count = min_tries + if size == max_size { places } else { places / 2 }
    tried = best_extensions(index, leads, ranking, try_count)
    leads = []
    for i, counts in index.count(tried) {
      if not counts.meets(ranking.minimum) or not counts.is_worse_than(index.total) { continue }
      leads.push(ranking.weigh(tried[i], counts))
    }

    offer_unless_redundant(index, edit ranking, leads.filter(lead => ranking.admits(lead.counts)))
  }

  ranking.floor
}

type Guess { lead: Size, added: Size, strength: F64 }

fn best_extensions(
  index: Index,
  leads: [Finding],
  ranking: Ranking,
  count: Size,
) -> List<Combination> {
  by_lead = parallel.filled_by(leads.size, lead => guess_extensions(index, leads, lead, ranking))
  var guesses = by_lead.flatten()
  sort_best_first(edit guesses)

  var best = Set<Combination>()
  for guess in guesses {
    if best.size == count { break }
    best.add((leads[guess.lead].combination + [guess.added]).sorted())
  }

  best.keys()
}

// An extension's failures are counted, and its passed parts are guessed by assuming that the added
// circumstance is as common among the lead's as it is among all.
fn guess_extensions(index: Index, leads: [Finding], lead: Size, ranking: Ranking) -> List<Guess> {
  (combination, counts) = (leads[lead].combination, leads[lead].counts)
  parts = index.select_failed(combination).list()
  passed_share = F64(counts.passed) / F64(index.total.passed)
  var guesses = List<Guess>(), slots = List.filled(parts.size, u32(0))
  for position, attribute in index.attributes {
    if attribute.circumstance_count == 0 { continue }
    if combination.any(own => index.circumstances[own].attribute == position) { continue }

    var failed = List<Size>.filled(attribute.circumstance_count + 1, 0)
    attribute.failed_slots.pick(parts, edit slots)
    for slot in slots { failed[slot] += 1 }
    for slot in 1..failed.size {
      if failed[slot] < ranking.minimum.failures { continue }
      added = attribute.first + slot - 1
      passed = (passed_share * F64(index.circumstances[added].counts.passed)).to_int() else continue
      guessed = Counts { failed: failed[slot], passed: min(passed, index.total.passed) }
      if not guessed.meets(ranking.minimum) or not guessed.is_worse_than(index.total) { continue }
      guesses.push(Guess { lead, added, strength: guessed.strength(index.total) })
    }
  }

  sort_best_first(edit guesses)
  copy guesses.first_items(max_guesses_per_lead)
}

// The bits of a positive number sort as it does.
fn sort_best_first(edit guesses: [Guess]) {
  guesses.sort_by_int(guess => -Int(F32(guess.strength).bits()))
}
