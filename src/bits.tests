// This is several pages, and ends partway through a word.
const part_count = 17_000

// Parts come in runs, so that generated sets are sometimes dense, and often overlap.
data Run { start: Int where 0 <= it < part_count, size: Int where 0 <= it <= 3000, step: Step }
type Step = Int where 1 <= it <= 200

fn flags_of(runs: [Run]) -> List<Bool> {
  var flags = List.filled(part_count, false)
  for run in runs.first_items(4) {
    for part in run.start..min(run.start + run.size, part_count) by run.step { flags[part] = true }
  }

  flags
}

fn selection_where(has: fn(Int) -> Bool) -> Selection {
  var selection = Selection()
  for part in 0..part_count {
    if has(part) { selection.add(part) }
  }

  selection
}

fn column_where(has: fn(Int) -> Bool) -> Column { Column(selection_where(has), part_count) }

fn expect_intersection(in_left: fn(Int) -> Bool, in_right: fn(Int) -> Bool) {
  expected = List<Size>.filled_by(part_count, part => part).filter(n => in_left(n) and in_right(n))
  right = column_where(in_right)
  for left in [selection_where(in_left), column_where(in_left).parts] {
    var shared = copy left
    shared.keep_shared(right)
    expect shared.list() == expected
    expect shared.count() == expected.size
    expect shared.first() == expected.first_items(1).min()
    expect left.is_within(right) == (left.list() == expected)
  }
}

test "an intersection has the parts that are in both sets" (left: List<Run>, right: List<Run>) {
  (in_left, in_right) = (flags_of(left), flags_of(right))
  expect_intersection(part => in_left[part], part => in_right[part])
}

test "dense and sparse columns intersect in every pairing" {
  (left_step, right_step) = (each(1, 3, 63, 700, 4096), each(1, 2, 65, 1400, 8999, part_count - 1))
  expect_intersection(part => part % left_step == 0, part => part % right_step == 0)
}

test "a column can lose another's parts, and still find its own" (own: List<Run>, lost: List<Run>) {
  (is_own, is_lost) = (flags_of(own), flags_of(lost))
  expected = selection_where(part => is_own[part] and not is_lost[part]).list()
  var column = column_where(part => is_own[part]), found = selection_where(_ => true)
  column.subtract(column_where(part => is_lost[part]))
  found.keep_shared(column)
  expect column.parts.list() == expected and found.list() == expected
}

test "a rare circumstance keeps only the words that it needs" {
  expect column_where(part => part % 4000 == 0).parts.words.size == part_count.ceil_div(4000)
  expect column_where(part => part % 100 == 0).is_dense()
}

test "dealt parts end up in their columns, and a column can leave some out" {
  count = each(0, 1, 64, 1000)
  var dealer = Dealer(70)
  for part in 0..count { dealer.deal(u32(part * part % 70)) }
  parts = List<Size>.filled_by(count, part => part)
  for number, column in dealer.finish() {
    expect column.parts.list() == parts.filter(part => part * part % 70 == number)
    others = Column.without(column.parts, count).parts.list()
    expect others == parts.filter(part => part * part % 70 != number)
  }
}
