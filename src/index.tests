import random
import ./model { Factory }
import ./reading { read_blocks }
import ./sheet { Layout, Sheet }

pub const any_size = Minimum { parts: 1, failures: 1 }

fn sheet_of(text: Str, chunk_count: Size) -> Sheet {
  from text

  Sheet.open(text, Layout {}, text.size / chunk_count + 1)
}

// Reads even a small file in several chunks.
pub fn index_of(text: Str, minimum: Minimum = any_size, chunk_count: Size = 16) -> Index {
  sheet = sheet_of(text, chunk_count)
  Index.build(sheet.header.headings, read_blocks(sheet, minimum.failures), minimum)
}

fn Index.summary(self) -> List<Text> {
  @circumstances.map(found => {
    "{@attributes[found.attribute].name}={found.value} {found.counts.failed}/{found.counts.parts()}"
  })
}

const sample = """
  machine,shift,result
  M2,day,fail
  M1,day,fail
  M1 ,N/A,fail
  M1,,pass
  M3,day,pass
  M2,night,pass
  M1,,
  """

test "each value with a failure gets columns, in order" {
  expect index_of(sample).summary() == ["machine=M1 2/3", "machine=M2 1/2", "shift=day 2/3"]
}

test "missing values and results are counted apart" {
  index = index_of(sample)
  expect index.attributes.map(attribute => attribute.missing) == [0, 2]
  expect index.total == Counts { failed: 3, passed: 3 } and index.without_result == 1
}

test "a value below either minimum gets no columns" {
  minimum = each(Minimum { parts: 3, failures: 1 }, Minimum { parts: 1, failures: 2 })
  expect index_of(sample, minimum).summary() == ["machine=M1 2/3", "shift=day 2/3"]
}

test "a part has the same bit in every column, across words and chunks" {
  var text = "a,b,result\n"
  for part in 0..700 {
    text.add("{part % 2},{part % 5},{if part % 7 == 0 { "fail" } else { "pass" }}\n")
  }

  expect index_of(text).count([[each(0..2), each(2..7)]]) == [Counts { failed: 10, passed: 60 }]
}

test "a header alone is an index of no parts" { expect index_of("a,result\n").total == Counts {} }

// What the lots of some consecutive parts are like. Those that are mostly unique crowd a chunk.
type Lots = few | hundreds | unique_and_few | all_unique | all_missing

data Stretch { lots: Lots, failure_tenths: Int where 0 <= it <= 3 }
data Part { lot: Text?, shift: Int, has_failed: Bool }

fn parts_in(stretches: [Stretch], seed: u64) -> List<Part> {
  var rng = random.new(seed), parts = List<Part>()
  for stretch in stretches {
    for _ in 0..1200 {
      (common, own) = ("L{rng.below(3)}", "U{parts.size}")
      lot: Text? = match stretch.lots {
        :few => common
        :hundreds => "L{rng.below(200)}"
        :unique_and_few => if rng.below(40) == 0 { common } else { own }
        :all_unique => own
        :all_missing => none
      }

      parts.push(Part {
        lot: if rng.below(50) == 0 { none } else { lot },
        shift: rng.below(2),
        has_failed: rng.below(10) < stretch.failure_tenths,
      })
    }
  }

  parts
}

fn csv_of(parts: [Part]) -> Text {
  var text = "lot,shift,result\n"
  for part in parts {
    text.add("{part.lot else ""},{part.shift},{if part.has_failed { "fail" } else { "pass" }}\n")
  }

  text
}

fn Part.has(self, wanted: Circumstance) -> Bool {
  if wanted.attribute == 0 { @lot == wanted.value } else { "{@shift}" == wanted.value }
}

fn count_directly(parts: [Part], is_wanted: fn(Part) -> Bool) -> Counts {
  failed = parts.count(part => part.has_failed and is_wanted(part))
  Counts { failed, passed: parts.count(is_wanted) - failed }
}

type FewFailures = Int where 1 <= it <= 8

test "lots are counted exactly, whichever chunks are crowded" (
  stretches: [Stretch; 4],
  seed: u64,
  failures: FewFailures,
) {
  parts = parts_in(stretches, seed)
  var lots = Map<Text, Counts>()
  for part in parts {
    edit counts = lots.get_or_insert(part.lot else continue, Counts {})
    if part.has_failed { counts.failed += 1 } else { counts.passed += 1 }
  }

  index = index_of(csv_of(parts), Minimum { parts: 1, failures })
  found = index.circumstances.filter(one => one.attribute == 0).map(one => (one.value, one.counts))
  lots.retain((_, counts) => counts.failed >= failures)
  expect Map.of_pairs(found) == lots and found.size == lots.size
  expect index.attributes[0].missing == parts.count(part => part.lot is none)

  // The columns agree too, and a lot that's too rare to search is still another lot.
  shift = index.circumstances.find_where(one => one.attribute == 1 and one.value == "1") else return
  for position, (lot, _) in found.first_items(3) {
    expect index.count([[position, shift], [index.known(0), shift]]) == [
      count_directly(parts, part => part.lot == lot and part.shift == 1),
      count_directly(parts, part => part.lot is not none and part.shift == 1),
    ]
  }
}

test "so are those that are left when some parts are set aside" (
  stretches: [Stretch; 4],
  seed: u64,
  failures: FewFailures,
  choices: [u16; 2],
) {
  var parts = parts_in(stretches, seed)
  var index = index_of(csv_of(parts), Minimum { parts: 1, failures })
  if index.circumstances.is_empty() { return }

  for choice in choices {
    // Shifts come last, and one in three is chosen from there.
    count = index.circumstances.size
    chosen = if choice % 3 == 0 { count - 1 } else { Int(choice) % count }
    parts.retain(part => not part.has(index.circumstances[chosen]))
    index.set_aside([chosen])
    expect index.total == count_directly(parts, _ => true)

    terms = [0, chosen, count / 2, count - 1].map(term => Size(term))
    expected = terms.map(term => count_directly(parts, part => part.has(index.circumstances[term])))
    expect terms.map(term => index.circumstances[term].counts) == expected
    expect index.count(terms.map(term => [term])) == expected
    if index.attributes[0].circumstance_count == 0 { continue }
    expect index.count([[index.known(0)]]) == [count_directly(parts, part => part.lot is not none)]
  }
}

// The proofs about twins assume this, as `Index.is_consistent`.
test "an index's totals, columns and slots all describe the file's parts" (factory: Factory) {
  parts = factory.parts().filter(part => part.has_failed is not none)
  failed = parts.filter(part => part.has_failed == true)
  text = model.csv_of(parts)
  index = index_of(text, chunk_count: 3)
  block_sizes = read_blocks(sheet_of(text, 3), 1).map(block => block.counts.parts())
  codes = index.table.blocks.map(block => block.attributes.map(packed => packed.planes.codes()))
  expect index.total == Counts { failed: failed.size, passed: parts.size - failed.size }
  for term, found in index.circumstances {
    (attribute, value) = (index.attributes[found.attribute], found.value.to_int())
    failures = positions_where(failed.size, i => failed[i].values[found.attribute] == value)
    expect index.failures[term].parts.list() == failures
    expect positions_where(
      failed.size,
      i => attribute.first + attribute.failed_slots.at(i) - 1 == term,
    ) == failures

    // These files have no blank lines, so a block's parts come first in its planes.
    var packed_rows = List<Size>(), first = 0
    for number, block in index.table.blocks {
      for row, code in codes[number][found.attribute] {
        if block.attributes[found.attribute].terms[code] == Term(term) {
          packed_rows.push(first + row)
        }
      }

      first += block_sizes[number]
    }

    expect packed_rows
      == positions_where(parts.size, i => parts[i].values[found.attribute] == value)
    expect found.counts
      == Counts { failed: failures.size, passed: packed_rows.size - failures.size }
  }
}

fn positions_where(count: Size, is_wanted: fn(Size) -> Bool) -> List<Size> {
  List<Size>.filled_by(count, i => i).filter(is_wanted)
}
