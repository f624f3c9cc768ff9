// Counts the parts in many combinations at once, a block of parts at a time. A block's bit columns
// are unpacked from its planes as they're needed, and are intersected while they're in the cache.
import parallel
import cpu/simd512
import ./narrowing { Sorter }
import ./planes { Planes, Vector, count_bits, no_bits, select_code, select_known, vector_bits }

// Anything that has a bit column. The circumstances come first. Then each attribute has a term for
// the parts whose value of it is known, and the last term is for values that aren't searched.
pub type Term = u32

// One attribute in one block. The lists say what each code stands for, and how many parts have it.
pub data Packed { planes: Planes, terms: List<Term>, part_counts: List<u32> }

// `blocks[block][attribute]` covers failed and passed parts alike.
pub data Table {
  blocks: List<List<Packed>>,
  circumstance_count: Size,
  attribute_of: List<Size>,  // for every term but the last
}

// Counts the parts that have its branch's first term and all of these others, which may be
// repeated. Each part uses up some `room`. The `tag` is for the caller.
pub data Query { others: [Term; 3], tag: Size, room: Int }

// `terms` has all the other terms of the queries, as they were when there were `listed_count`.
pub type Branch {
  pub readonly first: Term,
  pub queries: List<Query> = [],
  terms: List<Term> = [],
  listed_count: Size = 0,
}

pub fn Branch.new(first: Term) -> Branch { Branch { first } }

// Counts every query's parts, and drops those that run out of room. The first terms all have to be
// of one attribute.
pub fn Table.count_while_room(self, edit branches: List<Branch>) {
  var counter = Counter(self)
  for block in @blocks {
    branches.retain(branch => not branch.queries.is_empty())
    if branches.is_empty() { return }
    counter.start_block(block)
    counter.count(block, edit branches)
  }
}

// Each core counts a share of the blocks, into its own copy of the queries.
const max_shares = 12
const max_combinations_at_once = 1 << 14
const unlimited = Int.max_value()

// A combination has from one to four terms. It's quickest if the rarest comes first.
pub fn Table.count_parts(self, combinations: [List<Term>]) -> List<Size> {
  var counts = List<Size>()
  for some_of in combinations.chunks(max_combinations_at_once) {
    groups = @branches_by_attribute(some_of)
    share_count = min(max_shares, @blocks.size)
    shares = parallel.filled_by(share_count, share => {
      (start, end) = (@blocks.size * share / share_count, @blocks.size * (share + 1) / share_count)
      @count_share(@blocks[start..end], groups, some_of.size)
    })

    for i in 0..some_of.size { counts.push(shares.sum(share => share[i])) }
  }

  counts
}

fn Table.branches_by_attribute(self, combinations: [List<Term>]) -> List<List<Branch>> {
  var branches = Map<Term, Branch>()
  for tag, terms in combinations {
    last = terms.size - 1
    others = [terms[min(1, last)], terms[min(2, last)], terms[last]]
    edit branch = branches.get_or_insert(terms[0], Branch(terms[0]))
    branch.queries.push(Query { others, tag, room: unlimited })
  }

  branches.values().group_by(branch => @attribute_of[branch.first]).values()
}

fn Table.count_share(
  self,
  blocks: [List<Packed>],
  take groups: List<List<Branch>>,
  query_count: Size,
) -> List<Size> {
  var counter = Counter(self), counts = List<Size>.filled(query_count, 0)
  for block in blocks {
    counter.start_block(block)
    for edit branches in groups { counter.count(block, edit branches) }
  }

  for branches in groups {
    for branch in branches {
      for query in branch.queries { counts[query.tag] = unlimited - query.room }
    }
  }

  counts
}

// The bit columns that have been unpacked for one set of parts. Each is `length` vectors long, and
// starts at its term's offset. An offset is 0 until its column has been made.
type Columns {
  offsets: List<Size>,
  made: List<Term> = [],
  length: Size = 0,
  end: Size = 1,
  vectors: List<Vector> = [],
}

fn Columns.reset(edit self, length: Size) {
  for term in @made { @offsets[term] = 0 }
  @made.clear()
  (@length, @end) = (length, 1)
}

// A term with no code in the block has no parts there.
const absent: u32 = 0
const any_value = u32.max_value()

simd fn Columns.make(edit self, term: Term, code: u32, planes: [Vector], width: Size) {
  simd512.enable()
  start = @end
  @end += @length
  @vectors.grow_to(@end, no_bits)
  @offsets[term] = start
  @made.push(term)

  edit column = @vectors[start..@end]
  match code {
    tally.absent => column.fill(no_bits)
    tally.any_value => select_known(edit column, planes, width)
    else => select_code(edit column, planes, width, code)
  }
}

type Counter {
  table: read Table,
  codes: List<u32>,        // each term's code in the current block
  coded: List<Term> = [],  // the terms whose codes were set
  is_listed: List<Bool>,   // This scratch space is all false between uses.
  whole: Columns,
  sorter: Sorter = Sorter(),
  narrowed_planes: List<Vector> = [],
  narrowed: Columns,
}

fn Counter.new(table: Table) -> Counter {
  term_count = table.attribute_of.size + 1
  var codes = List.filled(term_count, absent)
  codes[table.circumstance_count..term_count - 1].fill(any_value)
  Counter {
    table,
    codes,
    is_listed: List.filled(term_count, false),
    whole: Columns { offsets: List.filled(term_count, 0) },
    narrowed: Columns { offsets: List.filled(term_count, 0) },
  }
}

fn Counter.start_block(edit self, block: [Packed]) {
  for term in @coded { @codes[term] = absent }
  @coded.clear()
  for packed in block {
    @coded.extend(packed.terms)
    for code, term in packed.terms { @codes[term] = u32(code) }
  }

  @whole.reset(block.map(packed => packed.planes.length).max() else 0)
}

fn Counter.count(edit self, block: [Packed], edit branches: [Branch]) {
  var present = List<Size>()
  for i, edit branch in branches {
    if @codes[branch.first] == absent { continue }
    present.push(i)
    @list_terms(edit branch)
  }

  if @is_worth_narrowing(block, branches, present) {
    @count_narrowed(block, edit branches, present)
    return
  }

  for i in present {
    @unpack(block, branches[i].first)
    for term in branches[i].terms { @unpack(block, term) }
    count_in_whole(@whole, edit branches[i])
  }
}

// It takes a pass over the queries, so it waits until a good share of them have been dropped.
fn Counter.list_terms(edit self, edit branch: Branch) {
  if branch.listed_count > 0 and 2 * branch.queries.size > branch.listed_count { return }

  branch.terms.clear()
  branch.listed_count = branch.queries.size
  for query in branch.queries {
    for term in query.others {
      if not replace(edit @is_listed[term], true) { branch.terms.push(term) }
    }
  }

  for term in branch.terms { @is_listed[term] = false }
}

// Sorting a block takes about as long as counting this many queries in all of it, and unpacking a
// column as long as counting this many.
const queries_per_sort = 250
const queries_per_column = 3

fn Counter.is_worth_narrowing(
  edit self,
  block: [Packed],
  branches: [Branch],
  present: [Size],
) -> Bool {
  if present.any(i => @codes[branches[i].first] == any_value) { return false }
  if present.sum(i => branches[i].queries.size + queries_per_column) <= queries_per_sort {
    return false
  }

  var saved = queries_per_column * present.size * @whole.length
  for i in present {
    if saved > queries_per_sort * @whole.length { return true }

    first = branches[i].first
    @unpack(block, first)
    part_count = Int(block[@table.attribute_of[first]].part_counts[@codes[first]])
    saved += branches[i].queries.size
      * (@whole.stretch_of(first).1 - part_count.ceil_div(vector_bits))
  }

  saved > queries_per_sort * @whole.length
}

fn Counter.count_narrowed(edit self, block: [Packed], edit branches: [Branch], present: [Size]) {
  key = @table.attribute_of[branches[present[0]].first]
  var first_planes = List<Size?>.filled(block.size, none), others = List<[Vector]>()
  first_planes[key] = 0
  for i in present {
    for term in branches[i].terms {
      attribute = @table.attribute_of[term]
      if first_planes[attribute] is not none { continue }
      first_planes[attribute] = block[key].planes.width + others.size
      others.append(block[attribute].planes.each_plane())
    }
  }

  wanted = present.map(i => @codes[branches[i].first]).sorted()
  @sorter.sort(block[key].planes, block[key].part_counts, wanted, others)
  for i in present {
    edit branch = branches[i]
    length = @sorter.narrow(@codes[branch.first], edit @narrowed_planes)
    @narrowed.reset(length)
    for term in branch.terms {
      attribute = @table.attribute_of[term]
      first_plane = first_planes[attribute] else panic("its planes were sorted")
      width = block[attribute].planes.width
      @narrowed.make(term, @codes[term], @narrowed_planes[first_plane * length..], width)
    }

    count_in_narrowed(@narrowed, edit branch)
  }
}

inline fn Counter.unpack(edit self, block: [Packed], term: Term) {
  if @whole.offsets[term] != 0 { return }
  planes = block[@table.attribute_of[term]].planes
  @whole.make(term, @codes[term], planes.vectors, planes.width)
}

// A day or a lot is in only a short stretch of a block, so the vectors around that are skipped.
inline fn Columns.stretch_of(self, term: Term) -> (Size, Size) {
  column = @vectors[@offsets[term]..][..@length]
  start = column.find_where(vector => not planes.is_empty(vector)) else return (0, 0)
  last = column.find_last_where(vector => not planes.is_empty(vector)) else start
  (start, last + 1 - start)
}

inline fn Columns.part_of(self, term: Term, start: Size, length: Size) -> [Vector] {
  at = @offsets[term] + start
  @vectors[at..at + length]
}

simd fn count_in_whole(columns: Columns, edit branch: Branch) {
  simd512.enable()
  (start, length) = columns.stretch_of(branch.first)
  first = columns.part_of(branch.first, start, length)
  use_room(edit branch.queries, others => {
    (a, b, c) = (
      columns.part_of(others[0], start, length),
      columns.part_of(others[1], start, length),
      columns.part_of(others[2], start, length),
    )
    count_bits(length, (i, k) => first[i][k] & a[i][k] & b[i][k] & c[i][k])
  })
}

// Every part here has the branch's first term.
simd fn count_in_narrowed(columns: Columns, edit branch: Branch) {
  simd512.enable()
  length = columns.length
  use_room(edit branch.queries, others => {
    (a, b, c) = (
      columns.part_of(others[0], 0, length),
      columns.part_of(others[1], 0, length),
      columns.part_of(others[2], 0, length),
    )
    count_bits(length, (i, k) => a[i][k] & b[i][k] & c[i][k])
  })
}

inline fn use_room(edit queries: List<Query>, count: fn([Term; 3]) -> Size) {
  var least_room = unlimited
  for edit query in queries {
    query.room -= count(query.others)
    least_room = min(least_room, query.room)
  }

  if least_room > 0 { return }

  // One that's dropped is written and then overwritten, since a branch would often be mispredicted.
  var kept = 0
  for i in 0..queries.size {
    query = queries[i]
    queries[kept] = query
    kept += Int(query.room > 0)
  }

  queries.truncate(kept)
}
