// Counts the parts in many combinations at once, a block of parts at a time. A block's bit columns
// are unpacked from its planes as they're needed, and are intersected while they're in the cache.
import masks
import parallel
import cpu/simd512
import ./narrowing { Sorter }
import ./planes { Planes, Vector, View, count_bits, no_bits, vector_bits }

// Anything that has a bit column. The circumstances come first. Then each attribute has a term for
// the parts whose value of it is known, and the last term is for values that aren't searched.
pub type Term = u32

// One attribute in one block. The lists say what each code stands for, and how many parts have it.
pub data Packed { planes: Planes, terms: List<Term>, part_counts: List<u32> }

// `blocks[block][attribute]` covers failed and passed parts alike.
pub data Table {
  blocks: List<List<Packed>>,
  circumstance_count: Size,
  attribute_of: List<Size>,  // for every term but the last
}

// Counts the parts that have its branch's first term and all of these others, which may be
// repeated. Each part uses up some `room`. The `tag` is for the caller.
pub data Query { others: [Term; 4], tag: Size, room: Int }

// `terms` has all the other terms of the queries, as they were when there were `listed_count`.
pub type Branch {
  pub readonly first: Term,
  pub queries: List<Query> = [],
  terms: List<Term> = [],
  listed_count: Size = 0,
  has_fifth_term: Bool = false,
}

pub fn Branch.new(first: Term) -> Branch { Branch { first } }

// Counts every query's parts, and drops those that run out of room. It's quickest if the branches
// of each attribute are together.
pub fn Table.count_while_room(self, edit branches: List<Branch>) {
  var counter = Counter(self)
  for block in @blocks {
    branches.retain(branch => not branch.queries.is_empty())
    if branches.is_empty() { return }
    counter.count(block, edit branches)
  }
}

// Each core counts a share of the blocks, into its own copy of the queries.
const max_shares = 12
const max_combinations_at_once = 1 << 14
const unlimited = Int.max_value()

// A combination has from one to five terms. It's quickest if the rarest comes first.
pub fn Table.count_parts(self, combinations: [List<Term>]) -> List<Size> {
  var counts = List<Size>()
  for some_of in combinations.chunks(max_combinations_at_once) {
    branches = @branches_of(some_of)
    share_count = min(max_shares, @blocks.size)
    shares = parallel.filled_by(share_count, share => {
      (start, end) = (@blocks.size * share / share_count, @blocks.size * (share + 1) / share_count)
      @count_share(@blocks[start..end], branches, some_of.size)
    })

    for i in 0..some_of.size { counts.push(shares.sum(share => share[i])) }
  }

  counts
}

fn Table.branches_of(self, combinations: [List<Term>]) -> List<Branch> {
  var branches = Map<Term, Branch>()
  for tag, terms in combinations {
    last = terms.size - 1
    others = [terms[min(1, last)], terms[min(2, last)], terms[min(3, last)], terms[last]]
    edit branch = branches.get_or_insert(terms[0], Branch(terms[0]))
    branch.queries.push(Query { others, tag, room: unlimited })
  }

  // Neighbors then share columns, which stay in the nearest cache.
  for _, edit branch in branches { branch.queries.sort_by(query => query.others[..]) }
  branches.values().sorted_by(branch => @attribute_of[branch.first])
}

fn Table.count_share(
  self,
  blocks: [List<Packed>],
  take branches: List<Branch>,
  query_count: Size,
) -> List<Size> {
  var counter = Counter(self), counts = List<Size>.filled(query_count, 0)
  for block in blocks { counter.count(block, edit branches) }
  for branch in branches {
    for query in branch.queries { counts[query.tag] = unlimited - query.room }
  }

  counts
}

// The bit columns that have been unpacked for one set of parts. Each is `length` vectors long, and
// starts at its term's offset. An offset is 0 until its column has been made.
type Columns {
  offsets: List<u32>,
  made: List<Term> = [],
  length: Size = 0,
  end: Size = 1,
  vectors: List<Vector> = [],
}

fn Columns.reset(edit self, length: Size) {
  for term in @made { @offsets[term] = 0 }
  @made.clear()
  (@length, @end) = (length, 1)
}

// A term with no code in the block has no parts there.
const absent: u32 = 0
const any_value = u32.max_value()

inline fn Columns.make(edit self, term: Term, code: u32, planes: View) {
  start = @end
  @end += @length
  @vectors.grow_to(@end, no_bits)
  @offsets[term] = u32(start)
  @made.push(term)

  edit column = @vectors[start..@end]
  if code == absent {
    column.fill(no_bits)
  } else if code == any_value {
    planes.select_known(edit column)
  } else {
    planes.select_code(edit column, code)
  }
}

inline fn Columns.part_of(self, term: Term, start: Size, length: Size) -> [Vector] {
  at = @offsets[term] + start
  @vectors[at..at + length]
}

type Counter {
  table: read Table,
  codes: List<u32>,        // each term's code in the current block
  coded: List<Term> = [],  // the terms whose codes were set
  columns: Columns,
  stretches: List<u64>,  // for each term that has a column in the current tile
  sorter: Sorter = Sorter(),
  narrowed_planes: List<Vector> = [],
  is_listed: List<Bool>,  // This scratch space is all false between uses.
}

fn Counter.new(table: Table) -> Counter {
  term_count = table.attribute_of.size + 1
  var codes = List.filled(term_count, absent)
  codes[table.circumstance_count..term_count - 1].fill(any_value)
  Counter {
    table,
    codes,
    columns: Columns { offsets: List.filled(term_count, 0) },
    stretches: List.filled(term_count, 0),
    is_listed: List.filled(term_count, false),
  }
}

fn Counter.count(edit self, block: [Packed], edit branches: [Branch]) {
  for term in @coded { @codes[term] = absent }
  @coded.clear()
  for packed in block {
    @coded.extend(packed.terms)
    for code, term in packed.terms { @codes[term] = u32(code) }
  }

  var present = List<Size>(), unnarrowed = List<Size>()
  for i, edit branch in branches {
    if @codes[branch.first] == absent or branch.queries.is_empty() { continue }
    present.push(i)
    @list_terms(edit branch)
  }

  for siblings in present.chunks_by(i => @table.attribute_of[branches[i].first]) {
    if @is_worth_narrowing(block, branches, siblings) {
      @count_narrowed(block, edit branches, siblings)
    } else {
      unnarrowed.extend(siblings)
    }
  }

  length = block.map(packed => packed.planes.length).max() else 0
  for start in 0..length by tile_length {
    @columns.reset(min(tile_length, length - start))
    for i in unnarrowed { @count_tile(block, start, edit branches[i]) }
  }
}

// It takes a pass over the queries, so it waits until a good share of them have been dropped.
fn Counter.list_terms(edit self, edit branch: Branch) {
  if branch.listed_count > 0 and 3 * branch.queries.size > branch.listed_count { return }

  branch.terms.clear()
  branch.listed_count = branch.queries.size
  branch.has_fifth_term = branch.queries.any(query => query.others[3] != query.others[2])
  for query in branch.queries {
    for term in query.others {
      if not replace(edit @is_listed[term], true) { branch.terms.push(term) }
    }
  }

  for term in branch.terms { @is_listed[term] = false }
}

// A block that isn't narrowed is counted a tile at a time, so that all its columns fit the cache. A
// day, a shift or a lot is in only some stretches of a tile, and the others are skipped.
const tile_length = 48
const stretch_length = 2

simd fn Counter.count_tile(edit self, block: [Packed], tile_start: Size, edit branch: Branch) {
  simd512.enable()
  first = branch.first
  @unpack(block, tile_start, first)
  if @stretches[first] == 0 { return }
  for term in branch.terms {
    if @columns.offsets[term] == 0 { @unpack(block, tile_start, term) }
  }

  (columns, stretches) = (@columns, @stretches[..])
  use_room(edit branch.queries, others => {
    var left = stretches[first] & stretches[others[0]] & stretches[others[1]] & stretches[others[2]]
    var count = 0
    while left != 0 {
      // Adding the lowest bit carries past the run of stretches that it begins.
      carried = left + (u64(1) << left.trailing_zeros())
      start = left.trailing_zeros() * stretch_length
      length = min(carried.trailing_zeros() * stretch_length, columns.length) - start
      left &= carried

      a = columns.part_of(first, start, length)
      b = columns.part_of(others[0], start, length)
      c = columns.part_of(others[1], start, length)
      d = columns.part_of(others[2], start, length)
      if others[3] == others[2] {
        count += count_bits(length, (i, k) => a[i][k] & b[i][k] & c[i][k] & d[i][k])
      } else {
        e = columns.part_of(others[3], start, length)
        count += count_bits(length, (i, k) => a[i][k] & b[i][k] & c[i][k] & d[i][k] & e[i][k])
      }
    }

    count
  })
}

// Makes a term's column in the current tile, and sets a bit for each stretch in which it has parts.
simd fn Counter.unpack(edit self, block: [Packed], tile_start: Size, term: Term) {
  simd512.enable()
  if @columns.offsets[term] != 0 { return }

  @columns.make(term, @codes[term], block[@table.attribute_of[term]].planes.view_from(tile_start))
  column = @columns.part_of(term, 0, @columns.length)
  var stretches: u64 = 0
  for start in reverse 0..column.size.ceil_div(stretch_length) {
    (a, b) =
      (column[stretch_length * start], column[min(stretch_length * start + 1, column.size - 1)])
    stretches = 2 * stretches + u64(masks.bitmask_x16(k => a[k] | b[k] != 0) != 0)
  }

  @stretches[term] = stretches
}

// Each pass of a sort takes about as long as counting this many queries in the whole block, and
// unpacking a column as long as counting this many.
const queries_per_pass = 100
const queries_per_column = 2

fn Counter.is_worth_narrowing(self, block: [Packed], branches: [Branch], siblings: [Size]) -> Bool {
  if siblings.any(i => @codes[branches[i].first] == any_value or branches[i].has_fifth_term) {
    return false
  }

  key = block[@table.attribute_of[branches[siblings[0]].first]]
  saved = siblings.sum(i => {
    part_count = Int(key.part_counts[@codes[branches[i].first]])
    skipped = key.planes.length - part_count.ceil_div(vector_bits)
    branches[i].queries.size * skipped / key.planes.length + queries_per_column
  })

  layer_cost = (3 + u64(siblings.size).bit_width()) * queries_per_pass
  if saved <= layer_cost { return false }

  (_, others) = @planes_to_sort(block, branches, siblings)
  saved > layer_cost * narrowing.layer_count(key.planes.width, others.size)
}

// Returns where each attribute's planes will begin once they're narrowed, and all those planes but
// the key's.
fn Counter.planes_to_sort(
  self,
  block: [Packed],
  branches: [Branch],
  siblings: [Size],
) -> (List<Size?>, List<[Vector]>) {
  from block

  key = @table.attribute_of[branches[siblings[0]].first]
  var first_planes = List<Size?>.filled(block.size, none), others = List<[Vector]>()
  first_planes[key] = 0
  for i in siblings {
    for term in branches[i].terms {
      attribute = @table.attribute_of[term]
      if first_planes[attribute] is not none { continue }
      first_planes[attribute] = block[key].planes.width + others.size
      others.append(block[attribute].planes.each_plane())
    }
  }

  (first_planes, others)
}

simd fn Counter.count_narrowed(
  edit self,
  block: [Packed],
  edit branches: [Branch],
  siblings: [Size],
) {
  simd512.enable()
  key = block[@table.attribute_of[branches[siblings[0]].first]]
  (first_planes, others) = @planes_to_sort(block, branches, siblings)
  wanted = siblings.map(i => @codes[branches[i].first]).sorted()
  @sorter.sort(key.planes, key.part_counts, wanted, others)
  for i in siblings {
    edit branch = branches[i]
    length = @sorter.narrow(@codes[branch.first], edit @narrowed_planes)
    @columns.reset(length)
    for term in branch.terms {
      attribute = @table.attribute_of[term]
      first_plane = first_planes[attribute] else panic("its planes were sorted")
      vectors = @narrowed_planes[first_plane * length..]
      view = View { vectors, width: block[attribute].planes.width, stride: length }
      @columns.make(term, @codes[term], view)
    }

    count_all_of(@columns, edit branch.queries)
  }
}

// Every part here has the branch's first term, and no query has a fifth.
simd fn count_all_of(columns: Columns, edit queries: List<Query>) {
  simd512.enable()
  length = columns.length
  use_room(edit queries, others => {
    a = columns.part_of(others[0], 0, length)
    b = columns.part_of(others[1], 0, length)
    c = columns.part_of(others[2], 0, length)
    count_bits(length, (i, k) => a[i][k] & b[i][k] & c[i][k])
  })
}

inline fn use_room(edit queries: List<Query>, count: fn([Term; 4]) -> Size) {
  var least_room = unlimited
  for edit query in queries {
    query.room -= count(query.others)
    least_room = min(least_room, query.room)
  }

  if least_room > 0 { return }

  // One that's dropped is written and then overwritten, since a branch would often be mispredicted.
  var kept = 0
  for i in 0..queries.size {
    query = queries[i]
    queries[kept] = query
    kept += Int(query.room > 0)
  }

  queries.truncate(kept)
}
