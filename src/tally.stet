// Counts the parts in many combinations at once, a block of parts at a time. A block's bit columns
// are unpacked from its planes as they're needed, and are intersected while they're in the cache.
part proofs/tally

import masks
import parallel
import cpu/simd512
import ./narrowing { Sorter }
import ./planes {
  Planes, Vector, View, all_bits, count_bits, count_common, count_first, fits, has_part, is_in_all,
  keep_shared, lane_bits, no_bits, vector_bits,
}

// Anything that has a bit column. The circumstances come first. Then each attribute has a term for
// the parts whose value of it is known, and the last term is for values that aren't searched.
pub type Term = u32

// One attribute in one block. The lists say what each code stands for, and how many parts have it.
pub data Packed { planes: Planes, terms: List<Term>, part_counts: List<u32> }

// Covers failed and passed parts alike. A copy shares the attributes, which never change. Once some
// parts have been set aside, `left` has a bit for each of the others, and only those are counted.
pub data PackedBlock { attributes: Frozen<List<Packed>>, left: List<Vector>? = none }

pub spec fn PackedBlock.is_left(self, part: Int) -> Bool {
  if @left is some(left) { has_part(left, part) } else { true }
}

pub data Table {
  blocks: List<PackedBlock>,
  circumstance_count: Size,
  attribute_of: List<Size>,  // for every term but the last
}

// Whether a part has a term. One with code 0, whose value is missing, has none of that attribute's,
// and one that's been set aside has none at all.
pub spec fn Table.has(self, block: PackedBlock, part: Int, term: Term) -> Bool {
  opaque
  if not block.is_left(part) { return false }
  attribute = @attribute_of.get(term) else return false
  packed = block.attributes.get(attribute) else return false
  if term >= @circumstance_count { return not packed.planes.has_code(part, 0) }
  any code: u32 {
    code > 0 and packed.terms.get(code) == term and packed.planes.has_code(part, code)
  }
}

pub spec fn Table.has_all(self, block: PackedBlock, part: Int, terms: [Term]) -> Bool {
  every term in terms { @has(block, part, term) }
}

// Counts the parts that have all these terms, one by one.
pub spec fn Table.parts_with(self, terms: [Term]) -> Int {
  @blocks.sum(block => @parts_in(block, terms))
}

pub spec fn Table.parts_in(self, block: PackedBlock, terms: [Term]) -> Int {
  count_first(length_of(block) * vector_bits, part => @has_all(block, part, terms))
}

pub fn length_of(block: PackedBlock) -> Size {
  block.attributes.map(packed => packed.planes.length).max() else 0
}

// Counts the parts that have its branch's first term and all of these others, which may be
// repeated. Each part uses up some `room`. The `tag` is for the caller.
pub data Query { others: [Term; 3], tag: Size, room: Int }

// `terms` has all the other terms of the queries, as they were when there were `listed_count`.
pub type Branch {
  pub readonly first: Term,
  pub queries: List<Query> = [],
  terms: List<Term> = [],
  listed_count: Size = 0,
}

pub fn Branch.new(first: Term) -> Branch { Branch { first } }

// Counts every query's parts, and drops those that run out of room. It's quickest if the branches
// of each attribute are together.
pub fn Table.count_while_room(self, edit branches: List<Branch>) {
  var counter = Counter(self)
  for block in @blocks {
    branches.retain(branch => not branch.queries.is_empty())
    if branches.is_empty() { return }
    counter.count(block, edit branches)
  }
}

// Each core counts a share of the blocks.
const max_shares = 12
const max_combinations_at_once = 1 << 14

// A combination of fewer than five terms repeats its last.
pub type Terms = [Term; 5]

// Unlike the search's counting, this never narrows a block, which keeps it simple enough to prove.
// It's quickest if the rarest term comes first, and the combinations are in order.
pub fn Table.count_parts(self, combinations: [Terms]) -> List<Size> {
  claim result.size == combinations.size
  claim every i, terms in combinations { result[i] == @parts_with(terms) }

  var counts = List<Size>()
  while counts.size < combinations.size {
    counts.append(
      @count_on_all_cores(combinations[counts.size..].first_items(max_combinations_at_once))
    )
  }

  counts
}

fn Table.count_on_all_cores(self, combinations: [Terms]) -> List<Size> {
  claim @are_counts_in(@blocks, combinations, result)

  share_size = max(1, @blocks.size.ceil_div(max_shares))
  shares = parallel.filled_by(@blocks.size.ceil_div(share_size), share => {
    @count_share(
      @blocks[share * share_size..min((share + 1) * share_size, @blocks.size)],
      combinations,
    )
  })

  var counts = List<Size>.filled(combinations.size, 0)
  for done, share in shares {
    spec start = min(done * share_size, @blocks.size)

    invariant @are_counts_in(@blocks[..start], combinations, counts)

    for i, edit count in counts { count += share[i] }
  }

  counts
}

fn Table.count_share(self, blocks: [PackedBlock], combinations: [Terms]) -> List<Size> {
  claim @are_counts_in(blocks, combinations, result)

  var counter = Counter(self), counts = List<Size>.filled(combinations.size, 0)
  for block in blocks { counter.add_block(block, combinations, edit counts) }

  counts
}

// Sets aside the parts that have all these terms, and returns how many each circumstance has lost.
pub fn Table.set_aside(edit self, terms: [Term]) -> List<Size> {
  // No other part goes, so none goes for a missing value, and none that has gone comes back.
  claim @blocks.size == (old @blocks).size and every number, block in old @blocks {
    identical(@blocks[number].attributes, block.attributes)
      and every part in 0..length_of(block) * vector_bits {
        @blocks[number].is_left(part)
          == (block.is_left(part) and not (old self).has_all(block, part, terms))
      }
  }

  selected = parallel.map(@blocks, block => {
    var counter = Counter(self)
    counter.select(block, terms)
  })

  lost = @count_circumstances(selected)
  for number, edit block in @blocks { block.set_aside(selected[number]) }

  lost
}

fn PackedBlock.set_aside(edit self, selected: [Vector]) {
  claim @has_lost(selected, old self)

  var left = @left.take() else List.filled(selected.size, all_bits)
  prove every part in 0..selected.size * vector_bits {
    has_part(left, part) == (old self).is_left(part)
  }

  planes.subtract(edit left, selected)
  @left = left
}

// Counts each circumstance's parts among some that are given as a column for each block.
fn Table.count_circumstances(self, columns: [List<Vector>]) -> List<Size> {
  zeros = List<Size>.filled(@circumstance_count, 0)
  parallel.fold(
    @blocks.size,
    max_shares,
    zeros,
    (edit counts, number) => {
      for packed in @blocks[number].attributes.value {
        // This passes over a crowded attribute, whose planes are incomplete.
        if packed.terms.is_empty() { continue }
        for code, count in packed.planes.count_codes_in(columns[number], packed.terms.size) {
          if packed.terms[code] < @circumstance_count { counts[packed.terms[code]] += count }
        }
      }
    },
    (edit counts, take share) => {
      for i, edit count in counts { count += share[i] }
    },
  )
}

// The bit columns that have been unpacked for one set of parts. Each is `length` vectors long, and
// starts at its term's offset. An offset is 0 until its column has been made.
type Columns {
  offsets: List<u32>,
  made: List<Term> = [],
  length: Size = 0,
  end: Size = 1,
  vectors: List<Vector> = [],
}
  claim @end >= 1
  claim every term, offset in @offsets {
    offset == 0
      or (term < 1 << 32 and @made.has(Term(term)) and offset + @length <= @end <= @vectors.size)
  }

fn Columns.reset(edit self, length: Size) {
  claim @length == length and every offset in @offsets { offset == 0 }

  for term in @made { @offsets[term] = 0 }

  @made.clear()
  (@length, @end) = (length, 1)
}

// A term with no code in the block has no parts there.
const absent: u32 = 0
const any_value = u32.max_value()

inline fn Columns.make(edit self, term: Term, code: u32, planes: View, left: [Vector]?) {
  claim @length == old @length and @is_made(term)
  claim every other: Term {
    other == term
      or (@is_made(other) == (old self).is_made(other)
        and @column(other) == (old self).column(other))
  }

  claim if is_valid(code, planes.width) {
    every part in 0..@length * vector_bits {
      has_part(@column(term), part) == (selects(code, planes, part) and allows(left, part))
    }
  }

  start = @end
  @end += @length
  @vectors.grow_to(@end, no_bits)
  @offsets[term] = u32(start)
  @made.push(term)

  edit column = @vectors[start..@end]
  if code == absent {
    column.fill(no_bits)
  } else if code == any_value {
    planes.select_known(edit column)
  } else {
    planes.select_code(edit column, code)
  }

  if left is some(mask) { keep_shared(edit column, mask[..column.size]) }
}

inline fn Columns.part_of(self, term: Term, start: Size, length: Size) -> [Vector] {
  claim result.size == length
  claim if @is_made(term) and start + length <= @length {
    every part in 0..length * vector_bits {
      has_part(result, part) == has_part(@column(term), start * vector_bits + part)
    }
  }

  at = @offsets[term] + start
  @vectors[at..at + length]
}

type Counter {
  table: read Table,
  codes: List<u32>,        // each term's code in the current block
  coded: List<Term> = [],  // the terms whose codes were set
  columns: Columns,
  stretches: List<u64>,  // for each term that has a column in the current tile
  sorter: Sorter = Sorter(),
  narrowed_planes: List<Vector> = [],
  is_listed: List<Bool>,  // This scratch space is all false between uses.
}
  claim @codes.size == @table.attribute_of.size + 1
  claim every term: Term {
    term >= @table.attribute_of.size
      or if term < @table.circumstance_count {
        @codes[term] == absent or @coded.has(term)
      } else {
        @codes[term] == any_value
      }
  }
  claim every term in @coded {
    term < @table.circumstance_count and term < @table.attribute_of.size
  }

fn Counter.new(table: Table) -> Counter {
  claim identical(result.table, table)

  term_count = table.attribute_of.size + 1
  var codes = List.filled(term_count, absent)
  codes[table.circumstance_count..term_count - 1].fill(any_value)
  Counter {
    table,
    codes,
    columns: Columns { offsets: List.filled(term_count, 0) },
    stretches: List.filled(term_count, 0),
    is_listed: List.filled(term_count, false),
  }
}

// Looks up each term's code in a block. It checks that the block is laid out as the counting needs.
fn Counter.set_codes(edit self, block: [Packed]) {
  claim identical(@table, old @table) and @has_codes_of(block)

  for term in @coded { @codes[term] = absent }

  @coded.clear()
  for attribute in 0..block.size { @add_codes(block, attribute) }
}

inline fn Counter.add_codes(edit self, block: [Packed], attribute: Size) {
  proved require attribute < block.size and @has_codes_of(block[..attribute])
  claim identical(@table, old @table) and @has_codes_of(block[..attribute + 1])

  packed = block[attribute]
  if packed.planes.width >= lane_bits or packed.terms.size > 1 << packed.planes.width {
    panic("a code doesn't fit its planes")
  }

  for code, term in packed.terms {
    invariant every other: Term {
      other >= @table.attribute_of.size
        or if other < @table.circumstance_count and @table.attribute_of[other] == attribute {
          is_only_code(@codes[other], other, packed.terms[..code])
        } else {
          @codes[other] == (old @codes)[other]
        }
    }

    if code == 0 or term >= @table.circumstance_count { continue }
    if @table.attribute_of[term] != attribute or @codes[term] != absent {
      panic("a circumstance has a code that isn't its own")
    }

    @codes[term] = u32(code)
    @coded.push(term)
  }
}

fn Counter.add_block(edit self, block: PackedBlock, combinations: [Terms], edit counts: [Size]) {
  require counts.size == combinations.size
  claim identical(@table, old @table)
  claim every i, terms in combinations {
    counts[i] == (old counts)[i] + @table.parts_in(block, terms)
  }

  @set_codes(block.attributes)
  length = length_of(block)
  var start: Size = 0
  while start < length {
    invariant every i, terms in combinations {
      counts[i] == (old counts)[i] + @table.parts_before(block, start, terms)
    }

    @columns.reset(min(tile_length, length - start))
    @add_tile(block, start, combinations, edit counts)
    start += @columns.length
  }
}

simd fn Counter.add_tile(
  edit self,
  block: PackedBlock,
  start: Size,
  combinations: [Terms],
  edit counts: [Size],
) {
  require counts.size == combinations.size
  proved require @is_in_tile(block, start)
  claim @is_further_than(old self)
  claim every i, terms in combinations {
    counts[i] - (old counts)[i]
      == @table.parts_before(block, start + @columns.length, terms)
        - @table.parts_before(block, start, terms)
  }

  simd512.enable()
  for done, terms in combinations { counts[done] += @count_in_tile(block, start, terms) }
}

inline fn Counter.count_in_tile(edit self, block: PackedBlock, start: Size, terms: Terms) -> Size {
  proved require @is_in_tile(block, start)
  claim @is_further_than(old self) and @is_in_tile(block, start)
  claim result
    == @table.parts_before(block, start + @columns.length, terms)
      - @table.parts_before(block, start, terms)

  for done, term in terms {
    if @columns.offsets[term] == 0 { @unpack(block, start, term) }
    if @stretches[term] == 0 {
      proof has_none_in_tile(self, block, start, terms, done)
      return 0
    }
  }

  proof counts_tile(self, block, start, terms)
  @columns.count_shared(@stretches, terms[0], [terms[1], terms[2], terms[3], terms[4]])
}

// Returns the column of the parts that have all these terms.
fn Counter.select(edit self, block: PackedBlock, terms: [Term]) -> List<Vector> {
  claim result.size == length_of(block) and every part in 0..result.size * vector_bits {
    has_part(result, part) == (old @table).has_all(block, part, terms)
  }

  @set_codes(block.attributes)
  length = length_of(block)
  var selected = List<Vector>()
  while selected.size < length {
    @columns.reset(min(tile_length, length - selected.size))
    var tile = List.filled(@columns.length, all_bits)
    for done, term in terms {
      invariant every part in 0..tile.size * vector_bits {
        has_part(tile, part)
          == @table.has_all(block, selected.size * vector_bits + part, terms[..done])
      }

      @unpack(block, selected.size, term)
      keep_shared(edit tile, @columns.part_of(term, 0, @columns.length))
    }

    selected.append(tile)
  }

  selected
}

fn Counter.count(edit self, block: PackedBlock, edit branches: [Branch]) {
  @set_codes(block.attributes)
  var present = List<Size>(), unnarrowed = List<Size>()
  for i, edit branch in branches {
    if @codes[branch.first] == absent or branch.queries.is_empty() { continue }
    present.push(i)
    @list_terms(edit branch)
  }

  for siblings in present.chunks_by(i => @table.attribute_of[branches[i].first]) {
    if @is_worth_narrowing(block, branches, siblings) {
      @count_narrowed(block, edit branches, siblings)
    } else {
      unnarrowed.extend(siblings)
    }
  }

  length = length_of(block)
  for start in 0..length by tile_length {
    @columns.reset(min(tile_length, length - start))
    for i in unnarrowed { @count_tile(block, start, edit branches[i]) }
  }
}

// It takes a pass over the queries, so it waits until a good share of them have been dropped.
fn Counter.list_terms(edit self, edit branch: Branch) {
  if branch.listed_count > 0 and 3 * branch.queries.size > branch.listed_count { return }

  branch.terms.clear()
  branch.listed_count = branch.queries.size
  for query in branch.queries {
    for term in query.others {
      if not replace(edit @is_listed[term], true) { branch.terms.push(term) }
    }
  }

  for term in branch.terms { @is_listed[term] = false }
}

// A block that isn't narrowed is counted a tile at a time, so that all its columns fit the cache. A
// day, a shift or a lot is in only some stretches of a tile, and the others are skipped.
const tile_length = 48
const stretch_length = 2

simd fn Counter.count_tile(edit self, block: PackedBlock, tile_start: Size, edit branch: Branch) {
  simd512.enable()
  first = branch.first
  @unpack(block, tile_start, first)
  if @stretches[first] == 0 { return }
  for term in branch.terms {
    if @columns.offsets[term] == 0 { @unpack(block, tile_start, term) }
  }

  (columns, stretches) = (@columns, @stretches[..])
  use_room(edit branch.queries, others => {
    columns.count_shared(stretches, first, [others[0], others[1], others[2], others[2]])
  })
}

// Counts the parts of the current tile that have all these terms.
inline fn Columns.count_shared(self, stretches: [u64], first: Term, others: [Term; 4]) -> Size {
  spec is_ready = @is_marked(stretches, first)
    and every term in others { @is_marked(stretches, term) }
  claim if is_ready {
    result == count_first(@length * vector_bits, part => @has_all(first, others, part))
  }

  var left = stretches[first] & stretches[others[0]] & stretches[others[1]] & stretches[others[2]]
  proof shares_stretches(
    stretches[first],
    stretches[others[0]],
    stretches[others[1]],
    stretches[others[2]],
  )
  var count = 0
  spec var done = 0
  while left != 0 {
    invariant 0 <= done <= @length and every stretch in 0..64 {
      not has_bit(left, stretch) or stretch * stretch_length >= done
    }

    invariant if is_ready {
      count == count_first(done * vector_bits, part => @has_all(first, others, part))
    }

    invariant if is_ready {
      every part in done * vector_bits..@length * vector_bits {
        not @has_all(first, others, part) or has_bit(left, part / stretch_bits)
      }
    }

    // Adding the lowest bit carries past the run of stretches that it begins.
    carried = left + (u64(1) << left.trailing_zeros())
    proof carries_past_run(left)
    start = left.trailing_zeros() * stretch_length
    length = min(carried.trailing_zeros() * stretch_length, @length) - start
    proof if is_ready {
      planes.counts_none(
        done * vector_bits,
        start * vector_bits,
        part => @has_all(first, others, part),
      )
    }

    left &= carried
    count += @count_run(first, others, start, length)
    spec done = start + length
  }

  proof if is_ready {
    planes.counts_none(
      done * vector_bits,
      @length * vector_bits,
      part => @has_all(first, others, part),
    )
  }

  count
}

inline fn Columns.count_run(
  self,
  first: Term,
  others: [Term; 4],
  start: Size,
  length: Size,
) -> Size {
  spec is_ready = start + length <= @length
    and @is_made(first)
    and every term in others { @is_made(term) }
  claim if is_ready {
    count_first((start + length) * vector_bits, part => @has_all(first, others, part))
      == count_first(start * vector_bits, part => @has_all(first, others, part)) + result
  }

  a = @part_of(first, start, length)
  b = @part_of(others[0], start, length)
  c = @part_of(others[1], start, length)
  d = @part_of(others[2], start, length)
  if others[3] == others[2] {
    proof if is_ready {
      planes.counts_more(
        start * vector_bits,
        length * vector_bits,
        part => @has_all(first, others, part),
        part => is_in_all(a, b, c, d, d, part),
      )
    }

    return count_common(a, b, c, d, d)
  }

  e = @part_of(others[3], start, length)
  proof if is_ready {
    planes.counts_more(
      start * vector_bits,
      length * vector_bits,
      part => @has_all(first, others, part),
      part => is_in_all(a, b, c, d, e, part),
    )
  }

  count_common(a, b, c, d, e)
}

// Makes a term's column in the current tile, and sets a bit for each stretch in which it has parts.
simd fn Counter.unpack(edit self, block: PackedBlock, tile_start: Size, term: Term) {
  claim @is_further_than(old self) and @columns.is_made(term)
  claim if (old self).is_in_tile(block, tile_start) { @is_in_tile(block, tile_start) }

  simd512.enable()
  if @columns.offsets[term] != 0 { return }

  view = block.attributes[@table.attribute_of[term]].planes.view_from(tile_start)
  proof if @is_in_tile(block, tile_start) { selects_term(self, block, tile_start, term, view) }
  left: [Vector]? = if block.left is some(whole) { whole[tile_start..] } else { none }
  @columns.make(term, @codes[term], view, left)
  @stretches[term] = find_stretches(@columns.part_of(term, 0, @columns.length))
}

inline fn find_stretches(column: [Vector]) -> u64 {
  claim if column.size <= tile_length {
    every part in 0..column.size * vector_bits {
      not has_part(column, part) or has_bit(result, part / stretch_bits)
    }
  }

  var stretches: u64 = 0
  for start in reverse 0..column.size.ceil_div(stretch_length) {
    invariant if column.size <= tile_length {
      every part in start * stretch_bits..column.size * vector_bits {
        not has_part(column, part) or has_bit(stretches, part / stretch_bits - start)
      }
    }

    (a, b) =
      (column[stretch_length * start], column[min(stretch_length * start + 1, column.size - 1)])
    has_parts = masks.bitmask_x16(k => a[k] | b[k] != 0) != 0
    prove has_parts or every k in 0..16 { a[k] == 0 and b[k] == 0 }
    proof shifts_in(stretches, has_parts)
    stretches = 2 * stretches + u64(has_parts)
  }

  stretches
}

// Each pass of a sort takes about as long as counting this many queries in the whole block, and
// unpacking a column as long as counting this many.
const queries_per_pass = 100
const queries_per_column = 2

fn Counter.is_worth_narrowing(
  self,
  block: PackedBlock,
  branches: [Branch],
  siblings: [Size],
) -> Bool {
  if siblings.any(i => @codes[branches[i].first] == any_value) { return false }

  key = block.attributes[@table.attribute_of[branches[siblings[0]].first]]
  saved = siblings.sum(i => {
    part_count = Int(key.part_counts[@codes[branches[i].first]])
    skipped = key.planes.length - part_count.ceil_div(vector_bits)
    branches[i].queries.size * skipped / key.planes.length + queries_per_column
  })

  layer_cost = (3 + u64(siblings.size).bit_width()) * queries_per_pass
  if saved <= layer_cost { return false }

  (_, others) = @planes_to_sort(block, branches, siblings)
  saved > layer_cost * narrowing.layer_count(key.planes.width, others.size)
}

// Returns where each attribute's planes will begin once they're narrowed, and all those planes but
// the key's. If the block has a column of the parts that are left, that's the first of them.
fn Counter.planes_to_sort(
  self,
  block: PackedBlock,
  branches: [Branch],
  siblings: [Size],
) -> (List<Size?>, List<[Vector]>) {
  from block

  key = @table.attribute_of[branches[siblings[0]].first]
  var first_planes = List<Size?>.filled(block.attributes.size, none), others = List<[Vector]>()
  first_planes[key] = 0
  if block.left is some(left) { others.push(left) }
  for i in siblings {
    for term in branches[i].terms {
      attribute = @table.attribute_of[term]
      if first_planes[attribute] is not none { continue }
      first_planes[attribute] = block.attributes[key].planes.width + others.size
      others.append(block.attributes[attribute].planes.each_plane())
    }
  }

  (first_planes, others)
}

simd fn Counter.count_narrowed(
  edit self,
  block: PackedBlock,
  edit branches: [Branch],
  siblings: [Size],
) {
  simd512.enable()
  key = block.attributes[@table.attribute_of[branches[siblings[0]].first]]
  (first_planes, others) = @planes_to_sort(block, branches, siblings)
  wanted = siblings.map(i => @codes[branches[i].first]).sorted()
  @sorter.sort(key.planes, key.part_counts, wanted, others)
  for i in siblings {
    edit branch = branches[i]
    length = @sorter.narrow(@codes[branch.first], edit @narrowed_planes)
    @columns.reset(length)
    left: [Vector]? = if block.left is none {
      none
    } else {
      @narrowed_planes[key.planes.width * length..]
    }

    for term in branch.terms {
      attribute = @table.attribute_of[term]
      first_plane = first_planes[attribute] else panic("its planes were sorted")
      vectors = @narrowed_planes[first_plane * length..]
      view = View { vectors, width: block.attributes[attribute].planes.width, stride: length }
      @columns.make(term, @codes[term], view, left)
    }

    count_all_of(@columns, edit branch.queries)
  }
}

// Every part here has the branch's first term.
simd fn count_all_of(columns: Columns, edit queries: List<Query>) {
  simd512.enable()
  length = columns.length
  use_room(edit queries, others => {
    a = columns.part_of(others[0], 0, length)
    b = columns.part_of(others[1], 0, length)
    c = columns.part_of(others[2], 0, length)
    count_bits(length, (i, k) => a[i][k] & b[i][k] & c[i][k])
  })
}

inline fn use_room(edit queries: List<Query>, count: fn([Term; 3]) -> Size) {
  var least_room = Int.max_value()
  for edit query in queries {
    query.room -= count(query.others)
    least_room = min(least_room, query.room)
  }

  if least_room > 0 { return }

  // One that's dropped is written and then overwritten, since a branch would often be mispredicted.
  var kept = 0
  for i in 0..queries.size {
    query = queries[i]
    queries[kept] = query
    kept += Int(query.room > 0)
  }

  queries.truncate(kept)
}
