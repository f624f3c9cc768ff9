// The bit columns of every circumstance, such as "machine is M3".
//
// Failed and passed parts are numbered separately, and each circumstance has a column of each.
// Failures are usually rare, so their columns are short, and the search can abandon most branches
// without looking at a part that passed.
//
// The sheet is read twice. The first reading finds the values that have enough failures to matter,
// and the second sets their bits. So no row is stored, and a serial number never gets a column.
import parallel
import ./bits { Column, Selection }
import ./counts { Counts, Minimum }
import ./sheet { Sheet }

pub data ByOutcome<T> { failed: T, passed: T }

pub type Group = ByOutcome<Selection>
pub type Columns = ByOutcome<Column>

pub fn empty_group() -> Group { Group { failed: Selection(), passed: Selection() } }

pub fn counts_of(group: Group) -> Counts {
  Counts { failed: group.failed.count(), passed: group.passed.count() }
}

// Counts the parts of a group that are also in the columns.
pub fn shared_counts(group: Group, columns: Columns) -> Counts {
  Counts {
    failed: group.failed.count_shared(columns.failed),
    passed: group.passed.count_shared(columns.passed),
  }
}

// Replaces `shared` with the parts of a group that are also in the columns.
pub fn intersect(edit shared: Group, group: Group, columns: Columns) {
  shared.failed.set_to_shared(group.failed, columns.failed)
  shared.passed.set_to_shared(group.passed, columns.passed)
}

pub fn group_of(columns: Columns) -> Group {
  Group { failed: columns.failed.parts, passed: columns.passed.parts }
}

// `missing` has the parts whose cell gives no value. It's for comparisons, and isn't searched.
pub data Attribute { name: Text, missing: Columns, missing_counts: Counts }

pub data Circumstance { attribute: Size, value: Text, columns: Columns, counts: Counts }

// Circumstances are in order of attribute and then of value, whatever order the rows came in. A
// part with no result is counted in `without_result`, and nowhere else.
pub data Index {
  attributes: List<Attribute>,
  circumstances: List<Circumstance>,
  total: Counts,
  without_result: Size,
}

// A circumstance that's below the minimum is left out, since no combination with it could meet it.
pub fn Index.build(sheet: Sheet, minimum: Minimum) -> Index {
  tallies = parallel.filled_by(sheet.chunk_count(), chunk => tally_chunk(sheet, chunk))
  values = parallel.filled_by(sheet.headings.size, attribute => {
    frequent_values(tallies, attribute, minimum.failures)
  })

  var total = Counts {}, parts_before = List<Counts>()
  for tally in tallies {
    parts_before.push(total)
    total = total.plus(tally.counts)
  }

  marks = parallel.filled_by(tallies.size, chunk => {
    mark_chunk(sheet, chunk, values, parts_before[chunk])
  })

  var attributes = List<Attribute>(), circumstances = List<Circumstance>()
  for attribute, heading in sheet.headings {
    missing = joined_group(marks, attribute, values[attribute].size)
    missing_counts = counts_of(missing)
    attributes.push(Attribute {
      name: heading.name,
      missing: columns_of(missing, total),
      missing_counts,
    })

    for value, slot in values[attribute] {
      group = joined_group(marks, attribute, slot)
      counts = counts_of(group)
      if not counts.meets(minimum) { continue }
      circumstances.push(Circumstance {
        attribute,
        value,
        columns: columns_of(group, total),
        counts,
      })
    }
  }

  Index {
    attributes,
    circumstances,
    total,
    without_result: tallies.sum(tally => tally.without_result),
  }
}

// Returns the parts that have every one of these circumstances.
pub fn Index.select(self, combination: [Size]) -> Group {
  require not combination.is_empty()

  var group = group_of(@circumstances[combination[0]].columns), narrowed = empty_group()
  for circumstance in combination[1..] {
    intersect(edit narrowed, group, @circumstances[circumstance].columns)
    swap(edit group, edit narrowed)
  }

  group
}

// Counts the parts that match a combination except for its circumstance `changed`, where they have
// another value. A part whose value is missing there isn't known to differ, so it isn't counted.
pub fn Index.count_differing_in(self, combination: [Size], changed: Size) -> Counts {
  circumstance = @circumstances[changed]
  attribute = @attributes[circumstance.attribute]
  unchanged = combination.filter(other => other != changed)
  if unchanged.is_empty() {
    return @total.minus(circumstance.counts).minus(attribute.missing_counts)
  }

  group = @select(unchanged)
  counts_of(group)
    .minus(shared_counts(group, circumstance.columns))
    .minus(shared_counts(group, attribute.missing))
}

// `failures[attribute]` says how many failed parts have each value.
type Tally { failures: List<Map<Text, Int>>, counts: Counts = Counts {}, without_result: Size = 0 }

fn tally_chunk(sheet: Sheet, chunk: Size) -> Tally {
  var tally = Tally { failures: sheet.headings.map(_ => Map<Text, Int>()) }
  sheet.each_row(chunk, (outcome, cells) => match outcome {
    none => tally.without_result += 1
    some(:passed) => tally.counts.passed += 1
    some(:failed) => {
      tally.counts.failed += 1
      for attribute, heading in sheet.headings {
        value = sheet.vocabulary.value(cells[heading.cell]) else continue
        tally.failures[attribute].increment(value)
      }
    }
  })

  tally
}

// Gives each of an attribute's values a slot, counting from 0.
type Slots = Map<Text, Size>

fn frequent_values(tallies: [Tally], attribute: Size, min_failures: Int) -> Slots {
  var failures = Map<Text, Int>(), slots = Slots()
  for tally in tallies {
    for value, count in tally.failures[attribute] { failures.get_or_insert(value, 0) += count }
  }

  failures.retain((_, count) => count >= min_failures)
  for slot, value in failures.keys().sorted() { slots[value] = slot }
  slots
}

// One chunk's parts, by attribute and then by slot. One more slot, at the end, is for missing
// values.
type Marks = List<List<Group>>

fn mark_chunk(sheet: Sheet, chunk: Size, values: [Slots], parts_before: Counts) -> Marks {
  var marks = values.map(slots => List.filled_by(slots.size + 1, _ => empty_group()))
  var seen = Counts {}
  sheet.each_row(chunk, (result, cells) => {
    outcome = result else return
    next = parts_before.plus(seen)
    for attribute, heading in sheet.headings {
      slots = values[attribute]
      slot = match sheet.vocabulary.value(cells[heading.cell]) {
        some(value) => slots.get(value) else continue
        none => slots.size
      }

      match outcome {
        :failed => marks[attribute][slot].failed.add(next.failed)
        :passed => marks[attribute][slot].passed.add(next.passed)
      }
    }

    match outcome {
      :failed => seen.failed += 1
      :passed => seen.passed += 1
    }
  })

  marks
}

fn joined_group(chunks: [Marks], attribute: Size, slot: Size) -> Group {
  var group = empty_group()
  for marks in chunks {
    group.failed.append(marks[attribute][slot].failed)
    group.passed.append(marks[attribute][slot].passed)
  }

  group
}

fn columns_of(take group: Group, total: Counts) -> Columns {
  Columns { failed: Column(group.failed, total.failed), passed: Column(group.passed, total.passed) }
}
