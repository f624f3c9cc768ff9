import system { FakeDisk }
import ./counts { Counts }
import ./samples { BlankResult, Export, Pick }
import ./sheet { Layout, Wanted }

// Each part has its own serial number, except that every `repeat_every`th is called "again".
fn serials(part_count: Size, repeat_every: Size) -> Text {
  var text = "serial,shift,result\n"
  for part in 1..=part_count {
    serial = if part % repeat_every == 0 {
      "again"
    } else if part % 101 == 0 {
      ""
    } else {
      "{part}"
    }

    text.add("{serial},{part % 3},{if part % 2 == 0 { "fail" } else { "pass" }}\n")
  }

  text
}

fn blocks_of(text: Str, min_failures: Int) -> List<Block> {
  read_blocks(Sheet.open(text, Layout {}, text.size / 16), min_failures)
}

fn parts_with(blocks: [Block], value: Str) -> Int {
  blocks.sum(block => {
    coded = block.attributes[0]
    if coded.values.find(value) is some(i) { Int(coded.part_counts[i + 1]) } else { 0 }
  })
}

test "a serial number is crowded, and its blanks are still counted" {
  blocks = blocks_of(serials(9000, 1000), 10)
  expect blocks.all(block => block.attributes[0].is_crowded and not block.attributes[1].is_crowded)
  expect blocks.sum(block => block.attributes[0].known) == 9000 - 9000 / 101
}

test "a value among serial numbers gets its codes if it has just enough failures" {
  blocks = blocks_of(serials(9000, 1000), 9)
  expect parts_with(blocks, "again") == 9 and parts_with(blocks, "2") == 0
  expect blocks.sum(block => block.attributes[0].known) == 9000 - 9000 / 101
}

test "a shortlist can have more values than would crowd a chunk" {
  var text = "serial,result\n"
  for part in 0..3000 { text.add("{part},fail\n") }
  blocks = read_blocks(Sheet.open(text, Layout {}, text.size), 1)
  expect parts_with(blocks, each("0", "2999")) == 1
}

test "parts can be chosen by a crowded column, whether or not it's ignored" {
  text = serials(9000, 1000)
  only: List<Wanted> = [Wanted { column: "serial", value: "again" }]
  layout = Layout { ignored: if each(false, true) { ["serial"] } else { [] }, only }
  blocks = read_blocks(Sheet.open(text, layout, text.size / 16), 9)
  expect blocks.sum(block => block.counts.failed) == 9
  expect blocks.sum(block => block.skipped) == 9000 - 9
  expect blocks.sum(block => block.attributes[0].known) == 9
}

test "a skipped part's failure doesn't put its value on a shortlist" {
  text = serials(9000, 1000)
  layout = Layout { only: [Wanted { column: "shift", value: "0" }] }
  sheet = Sheet.open(text, layout, text.size / 16)
  expect parts_with(read_blocks(sheet, 3), "again") == 3
  expect read_blocks(sheet, 4).all(block => block.attributes[0].is_crowded)
}

fn scan_bytes(sheet: Sheet, shortlists: [Shortlist], rows: [u8], piece_size: Size) -> Block? {
  scan(sheet.header, shortlists, rows.size, piece_size, (at, edit into) => {
    into.copy_from(rows[at..at + into.size])
  })
}

// What a block says, apart from where its batches were padded.
fn contents(block: Block) -> (Counts, Size, Size, List<(Size, List<u64>, List<Text>)>) {
  attributes = block.attributes.map(coded => {
    var failures = coded.failed_codes.list()
      .filter(code => code != 0)
      .map(code => { fingerprint(coded.values[code - 1]) })

    failures.extend(coded.failed_fingerprints)
    codes = coded.planes.codes().filter(code => code != 0).first_items(100).list()
    (coded.known, failures, codes.map(code => coded.values[code - 1]))
  })

  (block.counts, block.without_result, block.skipped, attributes)
}

// A crowded attribute's planes stop at the end of some batch, and are never searched. If parts are
// skipped, even the first chosen ones can come after that.
fn expect_same_contents(scanned: Block, plain: Block) {
  var actual = contents(scanned), expected = contents(plain)
  for i, coded in plain.attributes {
    if plain.skipped > 0 and (coded.is_crowded or scanned.attributes[i].is_crowded) {
      actual.3[i].2.clear()
      expected.3[i].2.clear()
    }
  }

  expect actual == expected and scanned.lines == plain.lines
}

type PieceSize = Int where 1 <= it <= 30_000

test "the scanner reads what the CSV library does" (
  export: Export,
  piece_size: PieceSize,
  has_shortlist: Bool,
  blank: BlankResult,
  blank_places: [u16; 2],
  blank_run: u8?,
  pick: Pick,
) {
  text = export.with_blank_rows(blank_places, Int(blank_run else 0), false)
  only = if each(false, true) { export.only(pick) } else { [] }
  layout = Layout { ignored: export.ignored(), only, vocabulary: blank.vocabulary() }
  sheet = Sheet.open(text, layout, text.size)
  shortlist: Shortlist = if has_shortlist {
    Set.of([fingerprint("again"), fingerprint("x")])
  } else {
    none
  }

  shortlists = List.filled(sheet.header.headings.size, shortlist)
  for chunk in 0..sheet.chunk_count() {
    plain = read_rows(sheet, chunk, shortlists)
    scanned = scan_bytes(sheet, shortlists, sheet.chunk(chunk), piece_size) else panic("it gave up")
    if export.has_blank_lines {
      expect_same_contents(scanned, plain)
    } else {
      expect scanned == plain
    }
  }
}

const damages: List<Text> = ["\"", ",", ";", "\n", "\r", "\r\n", "", " ", "z"]

test "the scanner accepts no damage that the CSV library refuses" (
  export: Export,
  from_end: u8,
  pick: Pick,
) {
  whole = export.text()
  only = if each(false, true) { export.only(pick) } else { [] }
  layout = Layout { ignored: export.ignored(), only }
  sheet = Sheet.open(whole, layout, whole.size)
  if sheet.chunk_count() == 0 { return }

  shortlists = List<Shortlist>.filled(sheet.header.headings.size, none)
  rows = sheet.chunk(0).bytes
  header = whole.bytes[..whole.size - rows.size]
  at = rows.size - 1 - Int(from_end) % rows.size
  for damage in damages.map(text => copy text.bytes) + [[0xff]] {
    damaged = concat([rows[..at], damage, rows[at + 1..]])
    scanned = scan_bytes(sheet, shortlists, damaged, 1 << 18) else continue
    text = concat([header, damaged]).into_text() else panic("it isn't UTF-8")
    if damaged.is_empty() { continue }
    expect_same_contents(scanned, read_rows(Sheet.open(text, layout, text.size), 0, shortlists))
  }
}

test "an extra cell is refused after a column that's only skipped" {
  text = "a,result,id\n1,pass,{each("x", "xxxxxxxxx")}\n" + "1,pass,y\n".repeat(20) + "1,pass,y,z\n"
  sheet = Sheet.open(text, Layout { ignored: ["id"] }, text.size)
  expect read_blocks(sheet, 1) fails :bad_row(23, :wrong_cell_count)
}

fn disk_with(text: Str) -> FakeDisk {
  var disk = FakeDisk.new()
  disk.files["parts.csv"] = copy text.bytes
  disk
}

test "an ordinary large file isn't read whole" {
  text = serials(25_000, 1000)
  with Fs, Disk, FileInfo, FileControl = disk_with(text) {
    (_, blocks) = read_file(io.open("parts.csv"), Layout {}, 5) else panic("it gave up")
    expect blocks.size > 1 and blocks.sum(block => block.counts.parts()) == 25_000
    expect parts_with(blocks, "again") == 25
  }
}

test "a chunk begins after the next line ending, however long the line is" {
  size = each(1, 4094, 4095, 4096, 4097, 8192, 8193)
  text = "a\n{"x".repeat(size)}\nb\nc"
  with Fs, Disk, FileInfo, FileControl = disk_with(text) {
    starts = [2, 3, size + 3, size + 4, size + 6].map(
      from => line_start(io.open("parts.csv"), from, text.size)
    )
    expect starts == [2, size + 3, size + 3, size + 5, text.size]
  }
}

// Blank lines end the scanner's first batch early, so only the library packs the chosen part's
// serial number before the attribute becomes crowded.
test "a chosen part is counted, whether it comes before or after its column becomes crowded" {
  export = Export {
    seed: 0,
    row_count: 252,
    kinds: [:ignored, :long, :many],
    result_cell: 0,
    separator: 0,
    uses_cr: false,
    has_blank_lines: true,
    ends_with_newline: false,
  }

  text = export.text()
  only = export.only(Pick { row: 251, columns: [false, false, true] })
  sheet = Sheet.open(text, Layout { only }, text.size)
  shortlists = List<Shortlist>.filled(3, none)
  scanned = scan_bytes(sheet, shortlists, sheet.chunk(0), 1 << 18) else panic("it gave up")
  plain = read_rows(sheet, 0, shortlists)
  for one in [scanned, plain] {
    expect one.attributes[0].is_crowded and one.attributes[0].known == 1
    expect one.counts == Counts { passed: 1 } and one.skipped == 251
  }

  expect_same_contents(scanned, plain)
}
