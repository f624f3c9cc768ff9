// Turns the chunks of a sheet into blocks, on all cores.
import parallel
import ./block { Block, Builder, Shortlist, fingerprint, outcome_code }
import ./planes { batch_size }
import ./scanner
import ./sheet { Sheet }

// Every value with at least `min_failures` failures has a code in each block that it's in.
pub fn read_blocks(sheet: Sheet, min_failures: Int) -> List<Block> {
  no_shortlists = List<Shortlist>.filled(sheet.headings.size, none)
  var blocks =
    parallel.filled_by(sheet.chunk_count(), chunk => { read_chunk(sheet, chunk, no_shortlists) })

  shortlists = parallel.filled_by(sheet.headings.size, attribute => {
    shortlist_for(blocks, attribute, min_failures)
  })

  blocks.parallel_each((chunk, edit block) => {
    if is_incomplete(block, shortlists) { block = read_chunk(sheet, chunk, shortlists) }
  })

  blocks
}

// Only an attribute that's crowded somewhere needs a shortlist.
fn shortlist_for(blocks: [Block], attribute: Size, min_failures: Int) -> Shortlist {
  if not blocks.any(block => block.attributes[attribute].is_crowded) { return none }

  var failures = List<u64>()
  for block in blocks {
    coded = block.attributes[attribute]
    failures.extend(coded.failed_fingerprints)
    for code in coded.failed_codes {
      if code != 0 { failures.push(fingerprint(coded.values[code - 1])) }
    }
  }

  failures.sort()
  var frequent = Set<u64>()
  for last in min_failures - 1..failures.size {
    if failures[last - (min_failures - 1)] == failures[last] { frequent.add(failures[last]) }
  }

  frequent
}

fn is_incomplete(block: Block, shortlists: [Shortlist]) -> Bool {
  for attribute, coded in block.attributes {
    if coded.is_crowded and shortlists[attribute] is some(wanted) and wanted.size > 0 {
      return true
    }
  }

  false
}

fn read_chunk(sheet: Sheet, chunk: Size, shortlists: [Shortlist]) -> Block {
  text = sheet.chunk(chunk).bytes
  scanned = scanner.scan(
    sheet,
    shortlists,
    text.size,
    scanner.default_piece_size,
    (at, edit into) => { into.copy_from(text[at..at + into.size]) },
  )

  scanned else read_rows(sheet, chunk, shortlists)
}

// This is the plain way to read a chunk. It takes any valid CSV, and says what's wrong with the
// rest.
fn read_rows(sheet: Sheet, chunk: Size, shortlists: [Shortlist]) -> Block {
  var builder = Builder(shortlists), row = 0
  sheet.each_row(chunk, (outcome, cells) => {
    builder.outcomes[row] = outcome_code(outcome)
    for attribute, heading in sheet.headings {
      value = sheet.vocabulary.value(cells[heading.cell])
      edit coder = builder.coders[attribute]
      coder.batch[row] = coder.code_of(value)
      if coder.is_crowded and outcome == :failed { coder.note_failure(value) }
    }

    row += 1
    if row == batch_size { builder.end_batch(replace(edit row, 0)) }
  })

  if row > 0 { builder.end_batch(row) }
  builder.finish()
}
