import ./reading { read_blocks }
import ./sheet { Layout, Sheet }

fn index_of(text: Str, minimum: Minimum = Minimum { parts: 1, failures: 1 }) -> Index {
  sheet = Sheet.open(text, Layout {}, text.size / 16 + 1)
  Index.build(sheet.header.headings, read_blocks(sheet, minimum.failures), minimum)
}

fn Index.summary(self) -> List<Text> {
  @circumstances.map(found => {
    "{@attributes[found.attribute].name}={found.value} {found.counts.failed}/{found.counts.parts()}"
  })
}

const sample = """
  machine,shift,result
  M2,day,fail
  M1,day,fail
  M1 ,N/A,fail
  M1,,pass
  M3,day,pass
  M2,night,pass
  M1,,
  """

test "each value with a failure gets columns, in order" {
  expect index_of(sample).summary() == ["machine=M1 2/3", "machine=M2 1/2", "shift=day 2/3"]
}

test "missing values and results are counted apart" {
  index = index_of(sample)
  expect index.attributes.map(attribute => attribute.missing) == [0, 2]
  expect index.total == Counts { failed: 3, passed: 3 } and index.without_result == 1
}

test "a value below either minimum gets no columns" {
  minimum = each(Minimum { parts: 3, failures: 1 }, Minimum { parts: 1, failures: 2 })
  expect index_of(sample, minimum).summary() == ["machine=M1 2/3", "shift=day 2/3"]
}

test "a part has the same bit in every column, across words and chunks" {
  var text = "a,b,result\n"
  for part in 0..700 {
    text.add("{part % 2},{part % 5},{if part % 7 == 0 { "fail" } else { "pass" }}\n")
  }

  expect index_of(text).count([[each(0..2), each(2..7)]]) == [Counts { failed: 10, passed: 60 }]
}

test "a header alone is an index of no parts" { expect index_of("a,result\n").total == Counts {} }
