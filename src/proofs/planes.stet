part of planes

// Whether a plane is as it was before, but with one bit of each of a batch's codes from `first` on.
spec fn has_batch(plane: [Vector], before: [Vector], first: Int, codes: Batch, bit: Int) -> Bool {
  plane.size == first / vector_bits + 1 and every part: Size {
    has_part(plane, part)
      == if first <= part < first + batch_size {
        has_bit32(codes[part - first], bit)
      } else {
        has_part(before, part)
      }
  }
}

proof fn finds_bit_in_byte(code: u32, bit: Int) {
  require 0 <= bit < lane_bits
  claim (u8.wrap(code >> (bit / 8 * 8)) & (u8(1) <<% (bit % 8)) != 0)
    == has_bit32(code, bit) by bits
}

proof fn splits_bits(word: u64) {
  claim every b in 0..32 { has_bit32(u32.wrap(word), b) == has_bit(word, b) } by bits
  claim every b in 0..32 { has_bit32(u32.wrap(word >> 32), b) == has_bit(word, b + 32) } by bits
}

// The parts in lane k of vector i that agree with a code in one plane.
spec fn View.agreeing(self, bit: Int, i: Int, k: Int, code: u32) -> u32 {
  at = bit * @stride + i
  if not (0 <= bit < lane_bits and 0 <= at < @vectors.size and 0 <= k < lanes) {
    return if has_bit32(code, bit) { 0 } else { u32.max_value() }
  }

  @vectors[at][k] ^ (((code >> bit) & 1) -% 1)
}

spec fn View.agreeing_in_four(self, first: Int, i: Int, k: Int, code: u32) -> u32 {
  @agreeing(first, i, k, code)
    & @agreeing(min(first + 1, @width - 1), i, k, code)
    & @agreeing(min(first + 2, @width - 1), i, k, code)
    & @agreeing(min(first + 3, @width - 1), i, k, code)
}

// Whether a lane has the parts that agree with a code in the first `count` planes.
spec fn View.is_lane_matched(self, lane: u32, i: Int, k: Int, code: u32, count: Int) -> Bool {
  opaque
  every b in 0..lane_bits {
    has_bit32(lane, b)
      == every bit in 0..min(count, @width) { has_bit32(@agreeing(bit, i, k, code), b) }
  }
}

spec fn View.is_matched(self, column: [Vector], code: u32, count: Int) -> Bool {
  every i in 0..column.size {
    every k in 0..lanes { @is_lane_matched(column[i][k], i, k, code, count) }
  }
}

pub proof fn intersects(x: u32, y: u32) {
  claim every b in 0..32 { has_bit32(x & y, b) == (has_bit32(x, b) and has_bit32(y, b)) } by bits
}

proof fn matches_four_more(
  view: View,
  lane: u32,
  i: Int,
  k: Int,
  code: u32,
  first: Int,
  is_fresh: Bool,
) {
  require 0 <= first < view.width,
    if is_fresh { first == 0 } else { view.is_lane_matched(lane, i, k, code, first) }

  spec matching = view.agreeing_in_four(first, i, k, code)
  claim view.is_lane_matched(
    if is_fresh { matching } else { matching & lane },
    i,
    k,
    code,
    first + 4,
  )

  spec w = view.agreeing(first, i, k, code)
  spec x = view.agreeing(min(first + 1, view.width - 1), i, k, code)
  spec y = view.agreeing(min(first + 2, view.width - 1), i, k, code)
  spec z = view.agreeing(min(first + 3, view.width - 1), i, k, code)
  intersects(w, x)
  intersects(w & x, y)
  intersects(w & x & y, z)
  intersects(matching, lane)
  prove every b in 0..lane_bits {
    has_bit32(matching, b) == every bit in first..min(first + 4, view.width) {
      has_bit32(view.agreeing(bit, i, k, code), b)
    }
  }

  unfold view.is_lane_matched(lane, i, k, code, first)
}

proof fn flips_lane(lane: u32, code: u32, bit: Int) {
  require 0 <= bit < lane_bits
  claim every b in 0..32 {
    has_bit32(lane ^ (((code >> bit) & 1) -% 1), b) == (has_bit32(lane, b) == has_bit32(code, bit))
  } by bits
}

proof fn agrees(view: View, part: Int, bit: Int, code: u32) {
  require 0 <= part, 0 <= bit < view.width <= lane_bits

  spec i = part / vector_bits
  spec k = part / lane_bits % lanes
  claim has_bit32(view.agreeing(bit, i, k, code), part % lane_bits)
    == (has_bit32(code, bit) == view.has_bit_at(part, bit))

  spec at = bit * view.stride * vector_bits + part
  prove at / vector_bits == bit * view.stride + i
    and at / lane_bits % lanes == k
    and at % lane_bits == part % lane_bits
  if bit * view.stride + i < view.vectors.size {
    flips_lane(view.vectors[bit * view.stride + i][k], code, bit)
  }
}

proof fn matches_all_planes(view: View, column: [Vector], code: u32, count: Int) {
  require count >= view.width, view.is_matched(column, code, count)
  claim every part in 0..column.size * vector_bits {
    not fits(code, view.width) or has_part(column, part) == view.has_code(part, code)
  } by {
    spec i = part / vector_bits
    spec k = part / lane_bits % lanes
    unfold view.is_lane_matched(column[i][k], i, k, code, count)
    prove every bit in 0..view.width {
      has_bit32(view.agreeing(bit, i, k, code), part % lane_bits)
        == (has_bit32(code, bit) == view.has_bit_at(part, bit))
    } by {
      agrees(view, part, bit, code)
    }
  }
}

proof fn selects_all_or_none(view: View, column: [Vector], code: u32) {
  require view.width == 0
  require every vector in column {
    every k in 0..lanes {
      vector[k] == if code == 0 { u32.max_value() } else { 0 }
    }
  }

  claim every part in 0..column.size * vector_bits {
    not fits(code, 0) or has_part(column, part) == view.has_code(part, code)
  }

  prove not fits(code, 0) or code == 0 by bits
}

proof fn inverts(column: [Vector], inverse: [Vector]) {
  require inverse.size == column.size
  require every i in 0..column.size {
    every k in 0..lanes { inverse[i][k] == ~column[i][k] }
  }

  claim every part in 0..column.size * vector_bits {
    has_part(inverse, part) == not has_part(column, part)
  }
}

pub proof fn skips_vectors(count: Int, part: Int) {
  require 0 <= count, 0 <= part

  spec later = count * vector_bits + part
  claim later / vector_bits == count + part / vector_bits
  claim later / lane_bits % lanes == part / lane_bits % lanes
    and later % lane_bits == part % lane_bits
}

pub proof fn fits_its_width(code: u32, highest: Size) {
  require code <= highest < 1 << 32
  claim fits(code, u64(highest).bit_width()) by bits
}
