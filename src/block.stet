// What's kept from one chunk of the sheet. Each attribute numbers the values that it meets there,
// and packs those codes into planes. Code 0 is for missing information, and matches nothing.
//
// An attribute with too many values, such as a serial number, is *crowded*. It keeps no planes, but
// only a fingerprint of each failed part's value. Those show whether any value fails often enough
// to matter, and if one does, the chunk is read again with that value on the attribute's shortlist.
import masks
import ./codes { Codes }
import ./counts { Counts }
import ./lines { Lines }
import ./planes { Batch, Packer, Planes, batch_size }
import ./vocabulary { Outcome }

// An attribute is crowded if it has more values than this in a chunk, or nearly one for each part.
const max_values = 1024

// The fingerprints of the only values that need a code of their own, or none if all may.
pub type Shortlist = Set<u64>?

// `failed_codes` has the code of each failed part, in order. Values are listed from code 1 on, and
// an empty one stands for all that weren't on the shortlist. If the attribute became crowded, the
// later failed parts are in `failed_fingerprints`, and the planes and their counts are incomplete.
pub data Coded {
  values: List<Text>,
  planes: Planes,
  part_counts: List<u32>,
  failed_codes: Codes,
  failed_fingerprints: List<u64>,
  known: Size,  // how many parts have a value
  is_crowded: Bool,
}

pub data Block {
  attributes: List<Coded>,
  counts: Counts,
  without_result: Size,
  skipped: Size,
  lines: Lines,
}

// Equal values have the same fingerprint, and others rarely do. No answer depends on that.
pub fn fingerprint(value: Str) -> u64 {
  var hash = u64(value.size)
  for piece in value.bytes.chunks(8) {
    hash = (hash ^ piece.load_le64_padded()) *% 0x9e37_79b9_7f4a_7c15
    hash ^= hash >> 32
  }

  hash
}

// One attribute of a block that's being built. `batch` has the codes of the rows being read.
pub type Coder {
  pub batch: Batch = [0; batch_size],
  pub readonly is_crowded: Bool = false,
  shortlist: read Shortlist,
  codes: Map<Text, u32> = Map(),
  packer: Packer = Packer(),
  failed_codes: Codes = Codes(),
  failed_fingerprints: List<u64> = [],
  known_while_crowded: Size = 0,
}
  // So no two values share a code, and none has 0.
  claim every i, entry in @codes.entry_list() { entry.value == i + 1 }
  // A second reading is complete, however long the shortlist is.
  claim @shortlist is none or not @is_crowded

// Whether this is the value's code. Missing information has 0, and nothing else does.
pub spec fn Coder.gives(self, value: Str?, code: u32) -> Bool {
  claim if result {
    (code == 0) == (value is none) and (@is_crowded or code <= @codes.size)
  }

  known = value else return code == 0
  if @is_crowded { return code == 1 }
  @codes.get(known) == code or (@leaves_out(known) and @codes.get("") == code)
}

// Whether it still gives every code that it gave earlier, unless it has become crowded.
pub spec fn Coder.follows(self, earlier: Coder) -> Bool {
  identical(@shortlist, earlier.shortlist)
    and (@is_crowded or not earlier.is_crowded)
    and every value, code in earlier.codes { @codes.get(value) == code }
}

pub spec fn all_follow(coders: [Coder], earlier: [Coder]) -> Bool {
  coders.size == earlier.size and every i, coder in coders { coder.follows(earlier[i]) }
}

fn Coder.leaves_out(self, value: Str) -> Bool {
  @shortlist is some(wanted) and not wanted.has(fingerprint(value))
}

// A crowded attribute's code only says whether there's a value.
pub fn Coder.code_of(edit self, value: Str?) -> u32 {
  claim @gives(value, result)
  claim @follows(old self) and @is_crowded == old @is_crowded and @batch == old @batch

  known = value else return 0
  if @is_crowded { return 1 }
  if @codes.get(known) is some(code) { return code }

  is_left_out = @leaves_out(known)
  next_code = u32(@codes.size + 1)
  @codes.get_or_insert(if is_left_out { "" } else { known }, next_code)
}

// A crowded attribute has to be told the value of each failed part.
pub fn Coder.note_failure(edit self, value: Str?) {
  if value is some(known) { @failed_fingerprints.push(fingerprint(known)) }
}

// Whether the batch's codes were added to the planes, and the earlier parts were left alone.
spec fn Coder.has_packed_batch(self, earlier: Coder) -> Bool {
  first = earlier.packer.part_count
  @packer.part_count == first + batch_size
    and (every row, code in @batch { code > @codes.size or @packer.has_code(first + row, code) })
    and every part in 0..first {
      every code: u32 {
        @packer.has_code(part, code) == earlier.packer.has_code(part, code)
      }
    }
}

simd fn Coder.end_batch(edit self, failed_rows: [u8], rows_so_far: Size) {
  claim @follows(old self) and @batch == old @batch
  claim if not old @is_crowded { @has_packed_batch(old self) }

  if @is_crowded {
    var known = 0
    for code in @batch { known += code }
    @known_while_crowded += known
    return
  }

  @packer.add(@batch, u64(@codes.size).bit_width())

  for row in failed_rows { @failed_codes.push(@batch[row]) }
  @is_crowded =
    @shortlist is none and @codes.size > min(max_values, max(rows_so_far, batch_size) * 9 / 10)
}

fn Coder.finish(take self) -> Coded {
  planes = @packer.finish()
  @failed_codes.shrink_to_fit()
  part_counts = planes.count_codes(@codes.size + 1)
  Coded {
    values: @codes.keys(),
    planes,
    known: part_counts[1..].sum(count => Int(count)) + @known_while_crowded,
    part_counts,
    failed_codes: @failed_codes,
    failed_fingerprints: @failed_fingerprints,
    is_crowded: @is_crowded,
  }
}

// A batch's outcomes are numbers too, so that they can be read and compared as codes are.
pub const no_result: u32 = 0
pub const passed: u32 = 1
pub const failed: u32 = 2
pub const not_chosen: u32 = 3  // The part is skipped, whatever its result is.

pub fn outcome_code(outcome: Outcome?) -> u32 {
  claim (result == no_result) == (outcome is none) and (result == failed) == (outcome == :failed)

  match outcome {
    none => no_result
    some(:passed) => passed
    some(:failed) => failed
  }
}

// To add some rows, fill in `outcomes` and each coder's batch, and then call `end_batch`.
pub type Builder {
  pub outcomes: Batch = [no_result; batch_size],
  pub coders: List<Coder>,
  counts: Counts = Counts {},
  without_result: Size = 0,
  skipped: Size = 0,
}

// There's a shortlist for each attribute.
pub fn Builder.new(shortlists: [Shortlist]) -> Builder {
  var coders = List<Coder>()
  for shortlist in shortlists { coders.push(Coder { shortlist }) }
  Builder { coders }
}

// Lists the rows of the batch in which every attribute is missing.
pub simd fn Builder.rows_without_values(self) -> List<u8> {
  var merged: Batch = [0; batch_size]
  for coder in @coders {
    for row, code in coder.batch { merged[row] |= code }
  }

  rows_with(merged, 0)
}

inline fn Builder.rows_so_far(self) -> Int { @counts.parts() + @without_result + @skipped }

pub fn Builder.end_batch(edit self, row_count: Size) {
  claim all_follow(@coders, old @coders)

  // Each row is counted once, and one that's skipped or has no result is no pass and no failure.
  spec outcomes = (old @outcomes)[..min(row_count, batch_size)]
  claim @counts.failed == old @counts.failed + outcomes.count(outcome => outcome == failed)
  claim @without_result == old @without_result + outcomes.count(outcome => outcome == no_result)
  claim @skipped == old @skipped + outcomes.count(outcome => outcome == not_chosen)
  claim @rows_so_far() == (old self).rows_so_far() + row_count

  // The planes get each row's code, or 0 if it's skipped or has no result.
  claim every i, earlier in old @coders { @coders[i].has_added(outcomes, earlier) }

  @outcomes[row_count..].fill(no_result)
  prove @outcomes[..] == outcomes + @outcomes[row_count..]

  // Such a row keeps its place in the planes, and has no values there.
  left_out = rows_with(@outcomes, no_result)
  skipped_rows = rows_with(@outcomes, not_chosen)
  failed_rows = rows_with(@outcomes, failed)
  @counts.failed += failed_rows.size
  @counts.passed += batch_size - failed_rows.size - left_out.size - skipped_rows.size
  @without_result += left_out.size - (batch_size - row_count)
  @skipped += skipped_rows.size
  rows_so_far = @rows_so_far()
  for done, edit coder in @coders {
    invariant every i, earlier in old @coders {
      if i < done {
        @coders[i].has_added(outcomes, earlier)
      } else {
        identical(@coders[i], earlier)
      }
    }

    zero_rows(edit coder.batch, left_out)
    zero_rows(edit coder.batch, skipped_rows)
    coder.end_batch(failed_rows, rows_so_far)
  }
}

inline fn zero_rows(edit batch: Batch, rows: [u8]) {
  claim every row, code in batch {
    code == if rows.has(u8(row)) { 0 } else { (old batch)[row] }
  }

  for row in rows { batch[row] = 0 }
}

spec fn Coder.has_added(self, outcomes: [u32], earlier: Coder) -> Bool {
  (earlier.is_crowded or @has_packed_batch(earlier)) and every row, code in @batch {
    is_counted = row < outcomes.size and outcomes[row] != no_result and outcomes[row] != not_chosen
    code == if is_counted { earlier.batch[row] } else { 0 }
  }
}

pub simd fn rows_with(outcomes: Batch, outcome: u32) -> List<u8> {
  claim lists_rows(result, outcomes, outcome)

  var rows = List<u8>()
  for word in 0..batch_size / 64 {
    invariant lists_rows(rows, outcomes[..64 * word], outcome)

    first = 64 * word
    var found = masks.bitmask_x64(k => outcomes[first + k] == outcome)
    spec var from = 0
    while found != 0 {
      invariant 0 <= from <= 64 and lists_rows(rows, outcomes[..first + from], outcome)
      invariant every k in 0..64 {
        has_bit(found, k) == (k >= from and outcomes[first + k] == outcome)
      }

      spec at = masks.first_set_bit(found)
      prove every k in from..at + 1 { lists_rows(rows, outcomes[..first + k], outcome) }
      rows.push(u8(first + masks.first_set_bit(found)))
      found = masks.clear_first_set_bit(found)
      spec from = at + 1
    }
  }

  rows
}

spec fn lists_rows(rows: [u8], outcomes: [u32], outcome: u32) -> Bool {
  rows.size == outcomes.count(own => own == outcome) and every row in 0..batch_size {
    rows.has(u8(row)) == (row < outcomes.size and outcomes[row] == outcome)
  }
}

pub fn Builder.finish(take self, lines: Lines) -> Block {
  Builder { coders, counts, without_result, skipped, .. } = take self
  var attributes = List<Coded>()
  for coder in take coders { attributes.push(coder.finish()) }
  Block { attributes, counts, without_result, skipped, lines }
}
