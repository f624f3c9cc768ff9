// Bit columns, packed so that an attribute with 40 values takes 6 bits for each part and not 40.
//
// Each part has a small number, its code, for its value. Plane p has bit p of every part's code.
// Intersecting the planes, or their complements, gives the bit column of any one code.
part proofs/planes

import masks
import cpu/simd512

pub const vector_bits = 512
pub const lanes = 16
pub const lane_bits = 32

// Planes are made for a few megabytes of text at a time. Even at this length, a count fits a lane.
const max_length = 1 << 22
const usual_length = 144

// A bit for each of 512 parts.
pub type Vector = [u32; lanes]

pub const no_bits: Vector = [0; lanes]
pub const all_bits: Vector = [u32.max_value(); lanes]

pub spec fn has_part(column: [Vector], part: Int) -> Bool {
  0 <= part < column.size * vector_bits
    and has_bit32(column[part / vector_bits][part / lane_bits % lanes], part % lane_bits)
}

// Codes are packed half a vector at a time, since the text of that many rows fits the nearest
// cache.
pub const batch_size = 256

pub type Batch = [u32; batch_size]

// `vectors` has each of the `width` planes in turn. A plane is `length` vectors long, and any room
// after the last part has code 0.
pub data Planes { width: Size = 0, length: Size = 0, vectors: List<Vector> = [] }

pub spec fn Planes.has_code(self, part: Int, code: u32) -> Bool {
  View { vectors: @vectors, width: @width, stride: @length }.has_code(part, code)
}

// Planes that are still growing, in length and in width.
pub type Packer { planes: List<List<Vector>> = [], pub readonly part_count: Size = 0 }
  claim @part_count % batch_size == 0 and @planes.size <= lane_bits
  claim every plane in @planes { plane.size == @part_count.ceil_div(vector_bits) }
  claim every bit in 0..@planes.size {
    every part: Size { part < @part_count or not has_part(@planes[bit], part) }
  }

pub fn Packer.new() -> Packer { Packer {} }

// Whether a plane has its bit set for a part. It has none for those that haven't been added.
pub spec fn Packer.has_bit_at(self, part: Int, bit: Int) -> Bool {
  0 <= bit < @planes.size and has_part(@planes[bit], part)
}

// Every code has to fit in `width` bits, which can't be fewer than in the batch before.
pub simd fn Packer.add(edit self, codes: Batch, width: Size) {
  require @planes.size <= width <= lane_bits

  // A part has the bits of its code, so one whose value is missing has none.
  spec first = old @part_count
  claim @part_count == first + batch_size
  claim every bit in 0..lane_bits {
    every part: Size {
      @has_bit_at(part, bit)
        == if first <= part < first + batch_size {
          bit < width and has_bit32(codes[part - first], bit)
        } else {
          (old self).has_bit_at(part, bit)
        }
    }
  }

  simd512.enable()
  @planes.grow_to(width, [])
  spec before = @planes

  var bytes = [u8(0); batch_size]
  for bit in 0..width {
    invariant bit % 8 == 0
      or every i in 0..batch_size { bytes[i] == u8.wrap(codes[i] >> (bit / 8 * 8)) }
    invariant every other in 0..before.size {
      if other < bit {
        has_batch(@planes[other], before[other], first, codes, other)
      } else {
        @planes[other] == before[other]
      }
    }

    if bit % 8 == 0 {
      for i in 0..batch_size { bytes[i] = u8.wrap(codes[i] >> bit) }
    }

    prove every i in 0..batch_size {
      (bytes[i] & (u8(1) << (bit % 8)) != 0) == has_bit32(codes[i], bit)
    } by {
      finds_bit_in_byte(codes[i], bit)
    }

    add_bits(edit @planes[bit], @part_count, bytes, u8(1) << (bit % 8))
  }

  @part_count += batch_size
}

// Gives each part of a batch, from `first` on, a bit if its byte has the wanted one.
inline fn add_bits(edit plane: List<Vector>, first: Size, bytes: [u8; batch_size], wanted: u8) {
  proved require first % batch_size == 0
  claim plane.size == max(old plane.size, first / vector_bits + 1)
  claim every part: Size {
    has_part(plane, part)
      == if first <= part < first + batch_size {
        bytes[part - first] & wanted != 0
      } else {
        has_part(old plane, part)
      }
  }

  position = first / vector_bits
  first_lane = first / batch_size % 2 * (lanes / 2)
  if plane.size <= position { lengthen(edit plane, position + 1) }
  spec before = plane

  edit vector = plane[position]
  for i in 0..batch_size / 64 {
    invariant every k in 0..lanes {
      if first_lane <= k < first_lane + 2 * i {
        every b in 0..lane_bits {
          has_bit32(plane[position][k], b)
            == (bytes[lane_bits * (k - first_lane) + b] & wanted != 0)
        }
      } else {
        plane[position][k] == before[position][k]
      }
    }

    bits = masks.bitmask_x64(k => bytes[64 * i + k] & wanted != 0)
    vector[first_lane + 2 * i] = u32.wrap(bits)
    vector[first_lane + 2 * i + 1] = u32(bits >> lane_bits)
  }
}

inline fn lengthen(edit plane: List<Vector>, length: Size) {
  claim plane.size == max(length, old plane.size)
  claim every i in 0..plane.size {
    plane[i] == if i < old plane.size { (old plane)[i] } else { no_bits }
  }

  if plane.is_empty() { plane.reserve_exact(usual_length) }
  while plane.size < length { plane.push(no_bits) }
}

pub spec fn Packer.has_code(self, part: Int, code: u32) -> Bool {
  every bit in 0..lane_bits { has_bit32(code, bit) == @has_bit_at(part, bit) }
}

pub fn Packer.finish(self) -> Planes {
  claim every part in 0..result.length * vector_bits {
    every code: u32 { result.has_code(part, code) == @has_code(part, code) }
  }

  length = @part_count.ceil_div(vector_bits)
  var vectors = List<Vector>()
  vectors.reserve_exact(@planes.size * length)
  for bit, plane in @planes {
    invariant vectors.size == bit * length
    invariant every done in 0..bit {
      every i in 0..length { vectors[done * length + i] == @planes[done][i] }
    }

    vectors.extend(plane)
  }

  prove every part in 0..length * vector_bits {
    every bit in 0..@planes.size {
      has_part(vectors, bit * length * vector_bits + part) == has_part(@planes[bit], part)
    }
  }

  Planes { width: @planes.size, length, vectors }
}

pub fn Planes.each_plane(self) -> List<[Vector]> {
  List.filled_by(@width, bit => @vectors[bit * @length..(bit + 1) * @length])
}

// Returns how many parts have each code below `code_count`, which all of them have to be.
pub fn Planes.count_codes(self, code_count: Size) -> List<u32> {
  var counts = List.filled(code_count, u32(0))
  if @width > 7 {
    for code in @codes() { counts[code] += 1 }
  } else {
    var columns = List.filled((@width + 1) * @length, all_bits)
    @count_by_halves(edit counts, edit columns, @width, 0, @length * vector_bits)
  }

  counts
}

// Does the same for just the parts in a column, in time that depends on how many those are.
pub fn Planes.count_codes_in(self, column: [Vector], code_count: Size) -> List<u32> {
  var counts = List.filled(code_count, u32(0))
  for position, vector in column {
    for k in 0..lanes {
      var parts = vector[k]
      while parts != 0 {
        var code: u32 = 0
        for bit in 0..@width {
          code |= ((@vectors[bit * @length + position][k] >> parts.trailing_zeros()) & 1) << bit
        }

        counts[code] += 1
        parts &= parts - 1
      }
    }
  }

  counts
}

// `columns` begins with the `count` parts whose codes match `code` in all but the lowest
// `bits_left` bits. The rest of it is scratch space.
fn Planes.count_by_halves(
  self,
  edit counts: [u32],
  edit columns: [Vector],
  bits_left: Size,
  code: Size,
  count: Size,
) {
  if count == 0 { return }
  if bits_left == 0 {
    counts[code] = u32(count)
    return
  }

  (bit, length) = (bits_left - 1, @length)
  plane = @vectors.chunk(bit, length)
  with_bit = intersect(edit columns[length..2 * length], columns[..length], plane)
  @count_by_halves(edit counts, edit columns[length..], bit, code + (1 << bit), with_bit)
  if bit > 0 and with_bit > 0 { subtract(edit columns[..length], plane) }
  @count_by_halves(edit counts, edit columns, bit, code, count - with_bit)
}

// Part of some planes, which begin `stride` vectors apart.
pub data View { vectors: [Vector], width: Size, stride: Size }

pub spec fn View.has_code(self, part: Int, code: u32) -> Bool {
  every bit in 0..lane_bits { has_bit32(code, bit) == @has_bit_at(part, bit) }
}

spec fn View.has_bit_at(self, part: Int, bit: Int) -> Bool {
  bit < @width and has_part(@vectors, bit * @stride * vector_bits + part)
}

pub fn Planes.view_from(self, position: Size) -> View {
  claim result.width == @width
  claim every part: Size {
    every code: u32 {
      result.has_code(part, code) == @has_code(position * vector_bits + part, code)
    }
  }

  View {
    vectors: if @width == 0 { [] } else { @vectors[position..] },
    width: @width,
    stride: @length,
  }
}

pub spec fn fits(code: u32, width: Int) -> Bool {
  width <= lane_bits and every bit in width..lane_bits { not has_bit32(code, bit) }
}

// Fills `column` with the first parts that have this code.
pub inline fn View.select_code(self, edit column: [Vector], code: u32) {
  claim if fits(code, @width) {
    every part in 0..column.size * vector_bits { has_part(column, part) == @has_code(part, code) }
  }

  if @width == 0 {
    column.fill([if code == 0 { u32.max_value() } else { 0 }; lanes])
    return
  }

  @match_four_planes(edit column, 0, code, true)
  var first: Size = 4
  while first < @width {
    @match_four_planes(edit column, first, code, false)
    first += 4
  }

  proof matches_all_planes(self, column, code, first)
}

// The last plane is repeated if there are fewer than four left.
inline fn View.match_four_planes(
  self,
  edit column: [Vector],
  first: Size,
  code: u32,
  is_fresh: Bool,
) {
  proved require first < @width
    and if is_fresh { first == 0 } else { @is_matched(column, code, first) }
  claim @is_matched(column, code, first + 4)

  (length, last) = (column.size, @width - 1)
  (a, a_flip) = @plane_for(first, length, code)
  (b, b_flip) = @plane_for(min(first + 1, last), length, code)
  (c, c_flip) = @plane_for(min(first + 2, last), length, code)
  (d, d_flip) = @plane_for(min(first + 3, last), length, code)
  for i in 0..length {
    invariant every j in 0..length {
      if j < i {
        every n in 0..lanes { @is_lane_matched(column[j][n], j, n, code, first + 4) }
      } else {
        column[j] == (old column)[j]
      }
    }

    for k in 0..lanes {
      invariant every n in 0..lanes {
        if n < k {
          @is_lane_matched(column[i][n], i, n, code, first + 4)
        } else {
          column[i][n] == (old column)[i][n]
        }
      }

      matching = (a[i][k] ^ a_flip) & (b[i][k] ^ b_flip) & (c[i][k] ^ c_flip) & (d[i][k] ^ d_flip)
      proof matches_four_more(self, column[i][k], i, k, code, first, is_fresh)
      column[i][k] = if is_fresh { matching } else { matching & column[i][k] }
    }
  }
}

// Returns a plane, and the bits to flip in it to get the parts that agree with the code there.
inline fn View.plane_for(self, bit: Size, length: Size, code: u32) -> ([Vector], u32) {
  claim bit < lane_bits and result.0.size == length
  claim every i in 0..length {
    every k in 0..lanes { @agreeing(bit, i, k, code) == result.0[i][k] ^ result.1 }
  }

  start = bit * @stride
  (@vectors[start..start + length], ((code >> bit) & 1) -% 1)
}

// Fills `column` with the first parts that have any code but 0.
pub inline fn View.select_known(self, edit column: [Vector]) {
  claim if @width <= lane_bits {
    every part in 0..column.size * vector_bits { has_part(column, part) == not @has_code(part, 0) }
  }

  @select_code(edit column, 0)
  spec missing = column
  for edit vector in column {
    for k in 0..lanes { vector[k] = ~vector[k] }
  }

  proof inverts(missing, column)
}

// Counts the bits in `length` vectors, whose lanes are given by their position and their number.
pub inline fn count_bits(length: Size, lane_at: fn(Size, Size) -> u32) -> Size {
  require length <= max_length

  var counts = no_bits
  for i in 0..length {
    // This shows that a lane can't overflow, so the hottest loops need no test for it.
    invariant every k in 0..lanes { counts[k] <= lane_bits * i }

    for k in 0..lanes { counts[k] += u32(lane_at(i, k).count_ones()) }
  }

  sum_of(counts)
}

// How many of the first parts pass a test.
pub spec fn count_first(count: Int, test: fn(Int) -> Bool) -> Int {
  range_list(0, count).count(test)
}

pub spec fn is_in_all(
  a: [Vector],
  b: [Vector],
  c: [Vector],
  d: [Vector],
  e: [Vector],
  part: Int,
) -> Bool {
  has_part(a, part)
    and has_part(b, part)
    and has_part(c, part)
    and has_part(d, part)
    and has_part(e, part)
}

// Counts the parts that are in all five columns. It's `count_bits` written out, since a claim can't
// rely on a closure that indexes.
pub inline fn count_common(
  a: [Vector],
  b: [Vector],
  c: [Vector],
  d: [Vector],
  e: [Vector],
) -> Size {
  require a.size <= max_length
  claim result == count_first(a.size * vector_bits, part => is_in_all(a, b, c, d, e, part))

  var counts = no_bits
  for i in 0..a.size {
    invariant counts.sum() == count_first(i * vector_bits, part => is_in_all(a, b, c, d, e, part))

    for k in 0..lanes {
      invariant counts.sum()
        == count_first(i * vector_bits + k * lane_bits, part => is_in_all(a, b, c, d, e, part))

      lane = a[i][k] & b[i][k] & c[i][k] & d[i][k] & e[i][k]
      proof counts_common_lane(a, b, c, d, e, i, k)
      counts[k] += u32(lane.count_ones())
    }
  }

  sum_of(counts)
}

// Fills `shared` with the parts that are in both columns, and counts them.
pub simd fn intersect(edit shared: [Vector], left: [Vector], right: [Vector]) -> Size {
  require left.size == shared.size, right.size == shared.size

  count_bits(shared.size, (i, k) => {
    shared[i][k] = left[i][k] & right[i][k]
    shared[i][k]
  })
}

// Drops the parts that aren't in the other column.
pub simd fn keep_shared(edit column: [Vector], other: [Vector]) {
  require other.size == column.size
  claim every part: Size {
    has_part(column, part) == (has_part(old column, part) and has_part(other, part))
  }

  for i in 0..column.size {
    invariant column.size == other.size and every j in 0..column.size {
      every k in 0..lanes {
        column[j][k] == if j < i { (old column)[j][k] & other[j][k] } else { (old column)[j][k] }
      }
    }

    for k in 0..lanes { column[i][k] &= other[i][k] }
  }
}

pub simd fn subtract(edit column: [Vector], other: [Vector]) {
  require other.size == column.size
  claim every part: Size {
    has_part(column, part) == (has_part(old column, part) and not has_part(other, part))
  }

  for i in 0..column.size {
    for k in 0..lanes { column[i][k] &= ~other[i][k] }
  }
}

inline fn sum_of(counts: Vector) -> Size {
  require every k in 0..lanes { counts[k] <= lane_bits * max_length }
  claim result == counts.sum()

  var sum: u32 = 0
  for k in 0..lanes { sum += counts[k] }
  sum
}

// Returns each part's code, in order.
pub simd fn Planes.codes(self) -> List<u32> {
  var codes = List.filled(@length * vector_bits, u32(0))
  for position in 0..@length {
    var square = [no_bits; lane_bits]
    for bit in 0..@width { square[bit] = @vectors[bit * @length + position] }
    transpose(edit square)
    for part in 0..vector_bits {
      codes[position * vector_bits + part] = square[part % lane_bits][part / lane_bits]
    }
  }

  codes
}

// In each lane, swaps bit j of vector i with bit i of vector j. That turns 32 planes into a word
// for each part, and back again.
pub inline fn transpose(edit square: [Vector; lane_bits]) {
  swap_corners<16>(edit square, 0x0000_ffff)
  swap_corners<8>(edit square, 0x00ff_00ff)
  swap_corners<4>(edit square, 0x0f0f_0f0f)
  swap_corners<2>(edit square, 0x3333_3333)
  swap_corners<1>(edit square, 0x5555_5555)
}

inline fn swap_corners<step>(edit square: [Vector; lane_bits], low_bits: u32) {
  for pair in 0..lane_bits / 2 {
    i = pair / step * 2 * step + pair % step
    for k in 0..lanes {
      (upper, lower) = (square[i][k], square[i + step][k])
      square[i][k] = (upper & low_bits) | ((lower <<% step) & ~low_bits)
      square[i + step][k] = ((upper >> step) & low_bits) | (lower & ~low_bits)
    }
  }
}
