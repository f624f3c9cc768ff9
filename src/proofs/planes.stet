part of planes

// Whether a plane is as it was before, but with one bit of each of a batch's codes from `first` on.
spec fn has_batch(plane: [Vector], before: [Vector], first: Int, codes: Batch, bit: Int) -> Bool {
  plane.size == first / vector_bits + 1 and every part: Size {
    has_part(plane, part)
      == if first <= part < first + batch_size {
        has_bit32(codes[part - first], bit)
      } else {
        has_part(before, part)
      }
  }
}

proof fn finds_bit_in_byte(code: u32, bit: Int) {
  require 0 <= bit < lane_bits
  claim (u8.wrap(code >> (bit / 8 * 8)) & (u8(1) <<% (bit % 8)) != 0)
    == has_bit32(code, bit) by bits
}

// The parts in lane k of vector i that agree with a code in one plane.
spec fn View.agreeing(self, bit: Int, i: Int, k: Int, code: u32) -> u32 {
  at = bit * @stride + i
  if not (0 <= bit < lane_bits and 0 <= at < @vectors.size and 0 <= k < lanes) {
    return if has_bit32(code, bit) { 0 } else { u32.max_value() }
  }

  @vectors[at][k] ^ (((code >> bit) & 1) -% 1)
}

spec fn View.agreeing_in_four(self, first: Int, i: Int, k: Int, code: u32) -> u32 {
  @agreeing(first, i, k, code)
    & @agreeing(min(first + 1, @width - 1), i, k, code)
    & @agreeing(min(first + 2, @width - 1), i, k, code)
    & @agreeing(min(first + 3, @width - 1), i, k, code)
}

// Whether a lane has the parts that agree with a code in the first `count` planes.
spec fn View.is_lane_matched(self, lane: u32, i: Int, k: Int, code: u32, count: Int) -> Bool {
  opaque
  every b in 0..lane_bits {
    has_bit32(lane, b)
      == every bit in 0..min(count, @width) { has_bit32(@agreeing(bit, i, k, code), b) }
  }
}

spec fn View.is_matched(self, column: [Vector], code: u32, count: Int) -> Bool {
  every i in 0..column.size {
    every k in 0..lanes { @is_lane_matched(column[i][k], i, k, code, count) }
  }
}

pub proof fn intersects(x: u32, y: u32) {
  claim every b in 0..32 { has_bit32(x & y, b) == (has_bit32(x, b) and has_bit32(y, b)) } by bits
}

proof fn matches_four_more(
  view: View,
  lane: u32,
  i: Int,
  k: Int,
  code: u32,
  first: Int,
  is_fresh: Bool,
) {
  require 0 <= first < view.width,
    if is_fresh { first == 0 } else { view.is_lane_matched(lane, i, k, code, first) }

  spec matching = view.agreeing_in_four(first, i, k, code)
  claim view.is_lane_matched(
    if is_fresh { matching } else { matching & lane },
    i,
    k,
    code,
    first + 4,
  )
}

proof fn flips_lane(lane: u32, code: u32, bit: Int) {
  require 0 <= bit < lane_bits
  claim every b in 0..32 {
    has_bit32(lane ^ (((code >> bit) & 1) -% 1), b) == (has_bit32(lane, b) == has_bit32(code, bit))
  } by bits
}

// The prover can do without this, but it shows why a lane's bit says whether a part's code agrees.
proof fn agrees(view: View, part: Int, bit: Int, code: u32) {
  require 0 <= part, 0 <= bit < view.width <= lane_bits

  spec i = part / vector_bits
  spec k = part / lane_bits % lanes
  claim has_bit32(view.agreeing(bit, i, k, code), part % lane_bits)
    == (has_bit32(code, bit) == view.has_bit_at(part, bit))

  spec at = bit * view.stride * vector_bits + part
  prove at / vector_bits == bit * view.stride + i
    and at / lane_bits % lanes == k
    and at % lane_bits == part % lane_bits
  if bit * view.stride + i < view.vectors.size {
    flips_lane(view.vectors[bit * view.stride + i][k], code, bit)
  }
}

proof fn matches_all_planes(view: View, column: [Vector], code: u32, count: Int) {
  require count >= view.width, view.is_matched(column, code, count)
  claim every part in 0..column.size * vector_bits {
    not fits(code, view.width) or has_part(column, part) == view.has_code(part, code)
  } by {
    spec i = part / vector_bits
    spec k = part / lane_bits % lanes
    prove every bit in 0..view.width {
      has_bit32(view.agreeing(bit, i, k, code), part % lane_bits)
        == (has_bit32(code, bit) == view.has_bit_at(part, bit))
    } by {
      agrees(view, part, bit, code)
    }
  }
}

proof fn inverts(column: [Vector], inverse: [Vector]) {
  require inverse.size == column.size
  require every i in 0..column.size {
    every k in 0..lanes { inverse[i][k] == ~column[i][k] }
  }

  claim every part in 0..column.size * vector_bits {
    has_part(inverse, part) == not has_part(column, part)
  }
}

pub proof fn skips_vectors(count: Int, part: Int) {
  require 0 <= count, 0 <= part

  spec later = count * vector_bits + part
  claim later / vector_bits == count + part / vector_bits
  claim later / lane_bits % lanes == part / lane_bits % lanes
    and later % lane_bits == part % lane_bits
}

pub proof fn fits_its_width(code: u32, highest: Size) {
  require code <= highest < 1 << 32
  claim fits(code, u64(highest).bit_width()) by bits
}

pub proof fn counts_one_more(part: Int, test: fn(Int) -> Bool) {
  require 0 <= part
  claim count_first(part + 1, test) == count_first(part, test) + Int(test(part))
}

// Counts more parts, given a test that agrees on those but numbers them from 0.
pub proof fn counts_more(from: Int, count: Int, test: fn(Int) -> Bool, shifted: fn(Int) -> Bool) {
  require 0 <= from, 0 <= count, every i in 0..count { test(from + i) == shifted(i) }
  decreases count
  claim count_first(from + count, test) == count_first(from, test) + count_first(count, shifted)

  if count > 0 { counts_more(from, count - 1, test, shifted) }
}

spec fn ones_below(word: u64, count: Int) -> Int {
  if count <= 0 {
    0
  } else if count >= 64 {
    word.count_ones()
  } else {
    (word & ((u64(1) <<% count) -% 1)).count_ones()
  }
}

pub proof fn counts_ones(word: u64, count: Int) {
  require 0 <= count <= 64
  decreases count
  claim count_first(count, bit => has_bit(word, bit)) == ones_below(word, count)

  if count > 0 {
    counts_ones(word, count - 1)
    prove ones_below(word, count)
      == ones_below(word, count - 1) + Int(has_bit(word, count - 1)) by bits
  }
}

proof fn counts_lane(from: Int, lane: u32, test: fn(Int) -> Bool) {
  require 0 <= from, every bit in 0..lane_bits { test(from + bit) == has_bit32(lane, bit) }
  claim count_first(from + lane_bits, test) == count_first(from, test) + lane.count_ones()

  counts_ones(lane, lane_bits)
  counts_more(from, lane_bits, test, bit => has_bit(lane, bit))
}

proof fn counts_common_lane(
  a: [Vector],
  b: [Vector],
  c: [Vector],
  d: [Vector],
  e: [Vector],
  i: Int,
  k: Int,
) {
  require 0 <= k < lanes, 0 <= i < a.size, i < b.size, i < c.size, i < d.size, i < e.size

  spec from = i * vector_bits + k * lane_bits
  spec lane = a[i][k] & b[i][k] & c[i][k] & d[i][k] & e[i][k]
  claim count_first(from + lane_bits, part => is_in_all(a, b, c, d, e, part))
    == count_first(from, part => is_in_all(a, b, c, d, e, part)) + lane.count_ones()

  counts_lane(from, lane, part => is_in_all(a, b, c, d, e, part))
}

pub proof fn slices_column(column: [Vector], start: Int, end: Int) {
  require 0 <= start <= end <= column.size
  claim every part in 0..(end - start) * vector_bits {
    has_part(column[start..end], part) == has_part(column, start * vector_bits + part)
  }
}

pub proof fn counts_none(from: Int, to: Int, test: fn(Int) -> Bool) {
  require 0 <= from <= to, every part in from..to { not test(part) }
  claim count_first(to, test) == count_first(from, test)

  counts_more(from, to - from, test, _ => false)
}
