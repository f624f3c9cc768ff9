part of tally

const stretch_bits = stretch_length * vector_bits

spec fn Table.parts_before(self, block: PackedBlock, position: Int, terms: [Term]) -> Int {
  count_first(position * vector_bits, part => @has_all(block, part, terms))
}

spec fn Table.are_counts_in(
  self,
  blocks: [PackedBlock],
  combinations: [Terms],
  counts: [Size],
) -> Bool {
  counts.size == combinations.size
    and every i, terms in combinations { counts[i] == blocks.sum(block => @parts_in(block, terms)) }
}

spec fn PackedBlock.has_lost(self, selected: [Vector], earlier: PackedBlock) -> Bool {
  identical(@attributes, earlier.attributes) and every part in 0..selected.size * vector_bits {
    @is_left(part) == (earlier.is_left(part) and not has_part(selected, part))
  }
}

spec fn Columns.is_made(self, term: Term) -> Bool { term < @offsets.size and @offsets[term] != 0 }

spec fn Columns.column(self, term: Term) -> [Vector] {
  claim result.size == if @is_made(term) { @length } else { 0 }

  if @is_made(term) { @vectors[@offsets[term]..@offsets[term] + @length] } else { [] }
}

spec fn Columns.has_all(self, first: Term, others: [Term; 4], part: Int) -> Bool {
  has_part(@column(first), part) and every term in others { has_part(@column(term), part) }
}

// Whether a term has a column, and a bit for each stretch in which that has parts.
spec fn Columns.is_marked(self, stretches: [u64], term: Term) -> Bool {
  @is_made(term) and term < stretches.size and every part in 0..@length * vector_bits {
    not has_part(@column(term), part) or has_bit(stretches[term], part / stretch_bits)
  }
}

spec fn is_valid(code: u32, width: Int) -> Bool {
  width <= lane_bits and (code == any_value or fits(code, width))
}

spec fn selects(code: u32, view: View, part: Int) -> Bool {
  code != absent
    and if code == any_value { not view.has_code(part, 0) } else { view.has_code(part, code) }
}

spec fn allows(left: [Vector]?, part: Int) -> Bool {
  if left is some(mask) { has_part(mask, part) } else { true }
}

// Whether no other code stands for the term, and this one does unless it's `absent`.
spec fn is_only_code(code: u32, term: Term, terms: [Term]) -> Bool {
  (code == absent or terms.get(code) == term)
    and every other in 1..terms.size { terms[other] != term or other == code }
}

spec fn Counter.has_codes_of(self, block: [Packed]) -> Bool {
  (every packed in block {
    packed.planes.width < lane_bits and packed.terms.size <= 1 << packed.planes.width
  })
    and every term: Term {
      term >= @table.circumstance_count
        or term >= @table.attribute_of.size
        or if block.get(@table.attribute_of[term]) is some(packed) {
          is_only_code(@codes[term], term, packed.terms)
        } else {
          @codes[term] == absent
        }
    }
}

// Whether every column that has been made is right for the tile that begins at `start`.
spec fn Counter.is_in_tile(self, block: PackedBlock, start: Int) -> Bool {
  @has_codes_of(block.attributes)
    and 0 <= start
    and @columns.length <= tile_length
    and every term: Term {
      not @columns.is_made(term)
        or (@columns.is_marked(@stretches, term)
          and every part in 0..@columns.length * vector_bits {
            has_part(@columns.column(term), part)
              == @table.has(block, start * vector_bits + part, term)
          })
    }
}

spec fn Counter.is_further_than(self, earlier: Counter) -> Bool {
  identical(@table, earlier.table)
    and @codes == earlier.codes
    and @columns.length == earlier.columns.length
    and every term: Term { @columns.is_made(term) or not earlier.columns.is_made(term) }
}

proof fn selects_term(counter: Counter, block: PackedBlock, start: Int, term: Term, view: View) {
  require counter.has_codes_of(block.attributes),
    term < counter.table.attribute_of.size,
    counter.table.attribute_of[term] < block.attributes.size

  spec packed = block.attributes[counter.table.attribute_of[term]]

  require view.width == packed.planes.width
  require every part: Size {
    every code: u32 {
      view.has_code(part, code) == packed.planes.has_code(start * vector_bits + part, code)
    }
  }

  claim is_valid(counter.codes[term], view.width)
  claim every part: Size {
    (selects(counter.codes[term], view, part) and block.is_left(start * vector_bits + part))
      == counter.table.has(block, start * vector_bits + part, term)
  }
}

proof fn has_none_in_tile(counter: Counter, block: PackedBlock, start: Int, terms: Terms, i: Int) {
  require counter.is_in_tile(block, start),
    0 <= i < 5,
    counter.columns.is_made(terms[i]),
    counter.stretches[terms[i]] == 0
  claim counter.table.parts_before(block, start + counter.columns.length, terms)
    == counter.table.parts_before(block, start, terms)

  spec from = start * vector_bits
  spec to = (start + counter.columns.length) * vector_bits

  planes.counts_none(from, to, part => counter.table.has_all(block, part, terms))
}

proof fn counts_tile(counter: Counter, block: PackedBlock, start: Int, terms: Terms) {
  require counter.is_in_tile(block, start), every term in terms { counter.columns.is_made(term) }

  spec others = [terms[1], terms[2], terms[3], terms[4]]
  spec count = counter.columns.length * vector_bits
  claim counter.table.parts_before(block, start + counter.columns.length, terms)
    == counter.table.parts_before(block, start, terms)
      + count_first(count, part => counter.columns.has_all(terms[0], others, part))

  planes.counts_more(
    start * vector_bits,
    count,
    part => counter.table.has_all(block, part, terms),
    part => counter.columns.has_all(terms[0], others, part),
  )
}

proof fn shares_stretches(a: u64, b: u64, c: u64, d: u64) {
  claim every i in 0..64 {
    has_bit(a & b & c & d, i)
      == (has_bit(a, i) and has_bit(b, i) and has_bit(c, i) and has_bit(d, i))
  } by bits
}

proof fn carries_past_run(left: u64) {
  spec carried = left +% (u64(1) <<% left.trailing_zeros())

  require left != 0, carried > left

  claim has_bit(left, left.trailing_zeros())
    and left.trailing_zeros() < carried.trailing_zeros() by bits
  claim every i in 0..64 { i >= left.trailing_zeros() or not has_bit(left, i) } by bits
  claim every i in 0..64 {
    has_bit(left & carried, i) == (has_bit(left, i) and i >= carried.trailing_zeros())
  } by bits
}

proof fn shifts_in(word: u64, bit: Bool) {
  claim every i in 0..64 {
    has_bit(2 *% word +% u64(bit), i) == if i == 0 { bit } else { has_bit(word, i - 1) }
  } by bits
}
