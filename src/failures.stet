// The failed parts that have a branch's first circumstance, and their bit columns. The parts are
// numbered afresh, so that the columns are short.
import cpu/simd512
import ./index { Attribute }
import ./planes { Vector, count_bits, lane_bits, lanes, no_bits, vector_bits }
import ./tally { Term }

// An attribute with more values than this is counted part by part, and not value by value.
const max_compared_values = 48

// A circumstance that can be added to a combination, and the failures that are left if it is.
pub data Step { circumstance: Term, attribute: u32, column: Size, failed: Size }

// Skips the rest of a step's own attribute, since no part has two values of one.
pub inline fn steps_after(steps: [Step], i: Size) -> [Step] {
  rest = steps[i..]
  rest[rest.partition_point(step => step.attribute == steps[i].attribute)..]
}

// Each column is `length` vectors long, and starts where its step says. The first has no step.
pub type Failures {
  pub readonly length: Size = 0,
  pub readonly steps: List<Step> = [],
  vectors: List<Vector> = [],
  parts: List<Size> = [],  // their numbers among all the failed parts
  // The rest is scratch space, and `counts` is all zeros between uses.
  slots: List<u32> = [],
  seen: List<u32> = [],
  counts: List<Size> = [],
}

pub fn Failures.new() -> Failures { Failures {} }

pub fn Failures.start(edit self, take parts: List<Size>) {
  @length = parts.size.ceil_div(vector_bits)
  @steps.clear()
  @vectors.clear()
  @vectors.grow_by(@length, no_bits)
  @slots.clear()
  @slots.grow_by(parts.size.round_up(lanes), 0)
  @parts = parts
}

// Adds a step for each of an attribute's circumstances that is wanted and has enough failures.
pub inline fn Failures.add_steps(
  edit self,
  position: Size,
  attribute: Attribute,
  min_failures: Int,
  is_wanted: fn(Size) -> Bool,
) {
  attribute.failed_slots.pick(@parts, edit @slots[..@parts.size])
  if attribute.circumstance_count <= max_compared_values {
    for circumstance in attribute.first..attribute.first + attribute.circumstance_count {
      if not is_wanted(circumstance) { continue }
      column = @add_column()
      slot = u32(circumstance - attribute.first + 1)
      failed = mark_equal(edit @vectors[column..], @slots, slot)
      if failed >= min_failures {
        @steps.push(Step {
          circumstance: Term(circumstance),
          attribute: u32(position),
          column,
          failed,
        })
      } else {
        @vectors.truncate(column)
      }
    }

    return
  }

  // Each slot's count gives way to where its column starts. The first column takes all other bits.
  seen_count = @count_slots(attribute.circumstance_count + 1)
  step_count = @steps.size
  for i in 0..seen_count {
    slot = @seen[i]
    failed = replace(edit @counts[slot], 0)
    circumstance = attribute.first + slot - 1
    if slot == 0 or failed < min_failures or not is_wanted(circumstance) { continue }

    column = @add_column()
    @counts[slot] = column
    @steps.push(Step { circumstance: Term(circumstance), attribute: u32(position), column, failed })
  }

  if @steps.size == step_count { return }
  for part, slot in @slots {
    @vectors[@counts[slot] + part / vector_bits][part % lanes] |= u32(1)
      << (part / lanes % lane_bits)
  }

  for slot in @seen[..seen_count] { @counts[slot] = 0 }
}

inline fn Failures.add_column(edit self) -> Size {
  @vectors.grow_by(@length, no_bits)
  @vectors.size - @length
}

// Counts the parts in each slot, lists the slots that have any in `seen`, and returns how many do.
fn Failures.count_slots(edit self, slot_count: Size) -> Size {
  @counts.grow_to(slot_count, 0)
  @seen.grow_to(slot_count + 1, 0)
  var seen_count = 0
  for slot in @slots[..@parts.size] {
    @seen[seen_count] = slot
    seen_count += Int(@counts[slot] == 0)
    @counts[slot] += 1
  }

  seen_count
}

// Fills a column with the parts that are in this slot, and counts them. Neighboring parts go in
// neighboring lanes.
simd fn mark_equal(edit column: [Vector], slots: [u32], slot: u32) -> Size {
  for position, edit vector in column {
    own = slots[position * vector_bits..].first_items(vector_bits)
    var marked = no_bits, bit: Vector = [1; lanes], at: Size = 0
    while at + lanes <= own.size {
      for k in 0..lanes {
        marked[k] |= if own[at + k] == slot { bit[k] } else { 0 }
        bit[k] = bit[k] <<% 1
      }

      at += lanes
    }

    vector = marked
  }

  count_bits(column.size, (i, k) => column[i][k])
}

pub inline fn Failures.column(self, step: Step) -> [Vector] {
  @vectors[step.column..step.column + @length]
}

// Keeps the candidates that leave enough of the selected failures.
pub simd fn Failures.keep_viable(
  self,
  edit viable: List<Step>,
  selected: [Vector],
  candidates: [Step],
  min_failures: Int,
) {
  require selected.size == @length

  simd512.enable()
  viable.clear()
  viable.extend(candidates)
  for edit step in viable {
    column = @column(step)
    step.failed = count_bits(@length, (i, k) => selected[i][k] & column[i][k])
  }

  // One that's dropped is written and then overwritten, since a branch would often be mispredicted.
  var kept = 0
  for i in 0..viable.size {
    step = viable[i]
    viable[kept] = step
    kept += Int(step.failed >= min_failures)
  }

  viable.truncate(kept)
}
