// Divides a search into branches. Each combination is in the branch of its rarest circumstance,
// which is called its first, so it's explored only once, and from few failures.
import ./failures { Failures }
import ./index { Index }

const min_job_count = 12  // If there are fewer attributes, each has several jobs.

// `ranks` puts the circumstances in order from the rarest, counting from 1. One that every part has
// gets 0, and is never explored, since anything with it has a simpler twin without it.
pub type Branches {
  index: read Index,
  ranks: List<Size>,
  last_ranks: List<Size>,  // the highest of each attribute
  attributes: List<Size>,  // those with the most values first
}

pub fn Branches.new(index: Index) -> Branches {
  var by_size = List.filled_by(index.circumstances.size, circumstance => circumstance)
  by_size.sort_by_int(circumstance => index.circumstances[circumstance].counts.parts())

  var ranks = List<Size>.filled(by_size.size, 0)
  var last_ranks = List<Size>.filled(index.attributes.size, 0)
  for i, circumstance in by_size {
    found = index.circumstances[circumstance]
    if found.counts == index.total { continue }
    ranks[circumstance] = i + 1
    last_ranks[found.attribute] = i + 1
  }

  attributes = List<Size>
    .filled_by(index.attributes.size, attribute => attribute)
    .sorted_by(attribute => -index.attributes[attribute].circumstance_count)
  Branches { index, ranks, last_ranks, attributes }
}

// Lists each job's first circumstances. They're of one attribute, so they can be counted together.
pub fn Branches.by_job(self, min_failures: Int) -> List<List<Size>> {
  var all = List<List<Size>>()
  for position in @attributes {
    attribute = @index.attributes[position]
    firsts = List<Size>
      .filled_by(attribute.circumstance_count, i => attribute.first + i)
      .filter(first => @ranks[first] > 0 and @failed(first) >= min_failures)

    job_count = min(min_job_count.ceil_div(@index.attributes.size), firsts.size)
    for job in 0..job_count {
      all.push(copy firsts[firsts.size * job / job_count..firsts.size * (job + 1) / job_count])
    }
  }

  all
}

// Returns how many failures a branch starts with.
pub fn Branches.failed(self, first: Size) -> Size { @index.circumstances[first].counts.failed }

// Fills in a branch's failures, and the steps that it can take.
pub fn Branches.load(self, first: Size, edit failures: Failures, min_failures: Int) {
  rank = @ranks[first]
  failures.start(@index.failures[first].parts.list())
  for position in @attributes {
    is_own = position == @index.circumstances[first].attribute
    if is_own or @last_ranks[position] <= rank { continue }
    failures.add_steps(position, @index.attributes[position], min_failures, other => {
      @ranks[other] > rank
    })
  }
}
