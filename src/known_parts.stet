// Recognizes the combinations that select the same parts as some findings, with nothing to count.
//
// This is a shortcut for rounds.stet, and is only tested. Whatever it lets through still has to
// pass the proved test for twins in redundancy.stet.
import parallel
import ./counts { Counts }
import ./index { Index }
import ./ranking { Finding }
import ./redundancy { keep_covering, shared_by_failures }
import ./tally { Term }

// It has the circumstances that cover each finding, under the finding's counts.
pub type KnownParts { covering: Map<Counts, List<List<Size>>> }

pub fn KnownParts.new(index: Index, findings: [Finding]) -> KnownParts {
  all = parallel.map(findings, own => {
    keep_covering(index, [copy own], [shared_by_failures(index, own)])[0]
  })

  var covering = Map<Counts, List<List<Size>>>()
  for i, finding in findings {
    covering.get_or_insert(finding.counts, []).push_unique(all[i])
  }

  KnownParts { covering }
}

// Terms that all cover a finding select at least its parts, and no more if the counts are the same.
pub fn KnownParts.has_parts_of(self, terms: [Term], counts: Counts) -> Bool {
  lists = @covering.get(counts) else return false
  lists.any(covering => terms.all(term => covering.has(term)))
}
