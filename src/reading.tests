import ./sheet { Layout }

// Each part has its own serial number, except that every `repeat_every`th is called "again".
fn serials(part_count: Size, repeat_every: Size) -> Text {
  var text = "serial,shift,result\n"
  for part in 1..=part_count {
    serial = if part % repeat_every == 0 {
      "again"
    } else if part % 101 == 0 {
      ""
    } else {
      "{part}"
    }

    text.add("{serial},{part % 3},{if part % 2 == 0 { "fail" } else { "pass" }}\n")
  }

  text
}

fn blocks_of(text: Str, min_failures: Int) -> List<Block> {
  read_blocks(Sheet.open(text, Layout {}), min_failures)
}

fn parts_with(blocks: [Block], value: Str) -> Int {
  blocks.sum(block => {
    coded = block.attributes[0]
    if coded.values.find(value) is some(i) { Int(coded.part_counts[i + 1]) } else { 0 }
  })
}

test "a serial number is crowded, and its blanks are still counted" {
  blocks = blocks_of(serials(9000, 1000), 10)
  expect blocks.all(block => block.attributes[0].is_crowded and not block.attributes[1].is_crowded)
  expect blocks.sum(block => block.attributes[0].known) == 9000 - 9000 / 101
}

test "a value among serial numbers gets its codes if it has just enough failures" {
  blocks = blocks_of(serials(9000, 1000), 9)
  expect parts_with(blocks, "again") == 9 and parts_with(blocks, "2") == 0
  expect blocks.sum(block => block.attributes[0].known) == 9000 - 9000 / 101
}
