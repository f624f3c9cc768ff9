// Decides whether fewer circumstances select exactly the same parts as a combination does.
//
// They needn't be some of its own: one lot may have gone to just the parts that one machine made at
// night. But each has to hold for all of the combination's parts. Any choice among those selects at
// least the same parts, so it selects exactly them if its counts are the same.
import ./counts { Counts }
import ./index { Group, Index, counts_of, empty_group, intersect, shared_counts }

pub fn has_simpler_twin(index: Index, combination: [Size]) -> Bool {
  group = index.select(combination)
  target = counts_of(group)
  if combination.size == 1 { return target == index.total }

  covering = covering_circumstances(index, group, target)
  for i, first in covering {
    if index.circumstances[first].counts == target { return true }
    if can_narrow_to(
      index,
      index.select([first]),
      covering[i + 1..],
      combination.size - 2,
      target,
    ) {
      return true
    }
  }

  false
}

fn covering_circumstances(index: Index, group: Group, counts: Counts) -> List<Size> {
  var covering = List<Size>()
  for position, circumstance in index.circumstances {
    // Most circumstances are too small, and this saves fetching their columns.
    own = circumstance.counts
    if own.failed < counts.failed or own.passed < counts.passed { continue }

    columns = circumstance.columns
    if group.failed.is_within(columns.failed) and group.passed.is_within(columns.passed) {
      covering.push(position)
    }
  }

  covering
}

// Whether from 1 to `max_steps` of the candidates narrow a group down to the target.
fn can_narrow_to(
  index: Index,
  group: Group,
  candidates: [Size],
  max_steps: Size,
  target: Counts,
) -> Bool {
  if max_steps == 0 { return false }

  var narrowed = empty_group()
  for i, candidate in candidates {
    columns = index.circumstances[candidate].columns
    if shared_counts(group, columns) == target { return true }
    if max_steps == 1 { continue }

    intersect(edit narrowed, group, columns)
    if can_narrow_to(index, narrowed, candidates[i + 1..], max_steps - 1, target) { return true }
  }

  false
}
