// Turns the chunks of a sheet into blocks, on all cores.
import cores
import io
import parallel
import ./block { Block, Builder, Coded, Shortlist, fingerprint, outcome_code }
import ./lines { Joined }
import ./planes { batch_size }
import ./scanner { default_piece_size, scan }
import ./sheet { Header, Layout, Sheet }

// Every value with at least `min_failures` failures has a code in each block that it's in.
pub fn read_blocks(sheet: Sheet, min_failures: Int) -> List<Block> {
  read_completely(sheet.header, sheet.chunk_count(), min_failures, (chunks, shortlists) => {
    parallel.map(chunks, chunk => read_chunk(sheet, chunk, shortlists))
  })
}

// Returns what quotes have joined in a whole file, if anything.
pub fn joined_rows(header: Header, blocks: [Block]) -> Joined? {
  // It's never silent about a row that the header or any block has on record.
  claim (result is none)
    == (header.lines.joined is none and every block in blocks { block.lines.joined is none })

  var lines = header.lines
  for block in blocks { lines.append(block.lines) }
  lines.joined
}

fn read_chunk(sheet: Sheet, chunk: Size, shortlists: [Shortlist]) -> Block {
  text = sheet.chunk(chunk).bytes
  scanned = scan(sheet.header, shortlists, text.size, default_piece_size, (at, edit into) => {
    into.copy_from(text[at..at + into.size])
  })

  scanned else read_rows(sheet, chunk, shortlists)
}

// The header and the separator are read from this much of a file.
const head_size = 1 << 18

// The file has to be read whole, to say what's in it or what's wrong with it.
type Unsure {}

// Reads a large file without holding it in memory, or returns none if it has to be read whole.
//
// A chunk is taken to begin after a line ending. That's wrong if the line ending is inside quotes,
// but then the chunk before it has a quote that isn't closed, so the mistake can't go unnoticed.
pub fn read_file(file: io.File, layout: Layout, min_failures: Int) -> (Header, List<Block>)? {
  file.fail_if_changed(() => {
    size = file.size()
    head = file.read_exact(0, head_size) else fail Unsure {}
    lines = head.cut_last('\n').0.utf8() else fail Unsure {}
    header = Header.of_head(lines, layout) else fail Unsure {}
    chunk_size = sheet.chunk_size_for(lines, size)
    chunk_count = (size - header.size).ceil_div(chunk_size)
    blocks = read_completely(header, chunk_count, min_failures, (chunks, shortlists) => {
      cores.map(chunks, chunk => {
        from = header.size + chunk * chunk_size
        start = line_start(file, from, size)
        read_range(file, header, shortlists, start, line_start(file, from + chunk_size, size))
      })
    })

    some((header, blocks))
  }) catch _ {
    none
  }
}

// Returns where the first line that starts at or after this offset does, or else the file's size.
fn line_start(file: io.File, from: Size, size: Size) -> Size {
  var at = from - 1, buffer = [u8(0); 4096]
  while at < size {
    count = file.read_at(at, edit buffer)
    if count == 0 { fail Unsure {} }
    if buffer[..count].find('\n') is some(ending) { return at + ending + 1 }
    at += count
  }

  size
}

fn read_range(
  file: io.File,
  header: Header,
  shortlists: [Shortlist],
  start: Size,
  end: Size,
) -> Block {
  if end < start { fail Unsure {} }
  scanned = scan(header, shortlists, end - start, default_piece_size, (at, edit into) => {
    if file.read_at(start + at, edit into) < into.size { fail Unsure {} }
  })

  if take scanned is some(block) { return block }

  bytes = file.read_exact(start - 1, end - start + 1) else fail Unsure {}
  text = bytes.utf8() else fail Unsure {}
  read_rows(Sheet.of_chunk(header, text), 0, shortlists)
}

// Reads every chunk, and then again those in which a crowded attribute has values that matter.
inline fn read_completely<E>(
  header: Header,
  chunk_count: Size,
  min_failures: Int,
  read_chunks: fn([Size], [Shortlist]) -> List<Block> fails E,
) -> List<Block> {
  chunks = List<Size>.filled_by(chunk_count, chunk => chunk)
  var blocks = read_chunks(chunks, List<Shortlist>.filled(header.headings.size, none))
  shortlists = parallel.filled_by(header.headings.size, attribute => {
    shortlist_for(blocks, attribute, min_failures)
  })

  incomplete = chunks.filter(chunk => is_incomplete(blocks[chunk], shortlists))
  for chunk in incomplete { blocks[chunk].attributes.clear() }
  for i, block in take read_chunks(incomplete, shortlists) { blocks[incomplete[i]] = block }
  blocks
}

// Only an attribute that's crowded somewhere needs a shortlist.
fn shortlist_for(blocks: [Block], attribute: Size, min_failures: Int) -> Shortlist {
  claim (result is none) == every block in blocks {
    not (block.attributes.get(attribute) is some(coded) and coded.is_crowded)
  }

  // No value with enough failures is left off, whichever blocks those are in.
  claim if result is some(wanted) and min_failures >= 1 {
    every print: u64 {
      failures_with(print, blocks, attribute) < min_failures or wanted.has(print)
    }
  }

  if not blocks.any(block => block.attributes[attribute].is_crowded) { return none }

  var failures = List<u64>()
  for done, block in blocks {
    invariant every print: u64 {
      failures.count_of(print) == failures_with(print, blocks[..done], attribute)
    }

    add_fingerprints(edit failures, block.attributes[attribute])
  }

  repeated(failures, min_failures)
}

// How many failed parts have a value with this fingerprint.
spec fn failures_with(print: u64, blocks: [Block], attribute: Size) -> Int {
  blocks.sum(block => if block.attributes.get(attribute) is some(coded) {
    coded_failures_with(print, coded)
  } else {
    0
  })
}

spec fn coded_failures_with(print: u64, coded: Coded) -> Int {
  coded.failed_fingerprints.count_of(print)
    + coded.failed_codes.items().count(code => has_print(coded, code, print))
}

spec fn has_print(coded: Coded, code: u32, print: u64) -> Bool {
  coded.values.get(code - 1) is some(value)
    and fingerprint(value) returns _
    and fingerprint(value) == print
}

fn add_fingerprints(edit failures: List<u64>, coded: Coded) {
  claim every print: u64 {
    failures.count_of(print) == (old failures).count_of(print) + coded_failures_with(print, coded)
  }

  failures.extend(coded.failed_fingerprints)
  spec before = failures
  codes = coded.failed_codes.list()
  for done, code in codes {
    invariant every print: u64 {
      failures.count_of(print)
        == before.count_of(print) + codes[..done].count(own => has_print(coded, own, print))
    }

    if code != 0 { failures.push(fingerprint(coded.values[code - 1])) }
  }
}

// Returns the fingerprints that are listed at least this many times.
fn repeated(take prints: List<u64>, times: Int) -> Set<u64> {
  claim if times >= 1 {
    every print: u64 { (old prints).count_of(print) < times or result.has(print) }
  }

  prints.sort()
  var frequent = Set<u64>()
  for last in times - 1..prints.size {
    invariant times < 1 or every print: u64 {
      prints[..min(last, prints.size)].count_of(print) < times or frequent.has(print)
    }

    proof if times >= 1 { ends_a_run(prints[..last + 1], times) }
    if prints[last - (times - 1)] == prints[last] { frequent.add(prints[last]) }
  }

  frequent
}

proof fn ends_a_run(prints: [u64], times: Int) {
  require 1 <= times <= prints.size
  require every j in 0..prints.size {
    every i in 0..j { prints[i] <= prints[j] }
  }

  spec last = prints[prints.size - 1]
  spec start = prints.size - times
  claim prints.count_of(last) < times or prints[start] == last
}

fn is_incomplete(block: Block, shortlists: [Shortlist]) -> Bool {
  for attribute, coded in block.attributes {
    if coded.is_crowded and shortlists[attribute] is some(wanted) and wanted.size > 0 {
      return true
    }
  }

  false
}

// This is the plain way to read a chunk. It takes any valid CSV, and says what's wrong with the
// rest.
fn read_rows(sheet: Sheet, chunk: Size, shortlists: [Shortlist]) -> Block {
  var builder = Builder(shortlists), row = 0
  lines = sheet.each_row(chunk, (outcome, cells) => {
    code = if sheet.header.skips(cells) { block.not_chosen } else { outcome_code(outcome) }
    builder.outcomes[row] = code
    for attribute, heading in sheet.header.headings {
      value = sheet.header.vocabulary.value(cells[heading.cell])
      edit coder = builder.coders[attribute]
      coder.batch[row] = coder.code_of(value)
      if coder.is_crowded and code == block.failed { coder.note_failure(value) }
    }

    row += 1
    if row == batch_size { builder.end_batch(replace(edit row, 0)) }
  })

  if row > 0 { builder.end_batch(row) }
  builder.finish(lines)
}
