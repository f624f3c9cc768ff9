// Packs the bits of the parts that share one value into short planes of their own.
//
// Only one part in 40 was made with a given tool, so its combinations are 40 times quicker to count
// that way. One sort serves all of an attribute's values: the planes are turned into a word for
// each part, the words are sorted by the attribute's code, and a value's words are turned back
// again.
import cpu/simd512
import ./planes { Planes, Vector, lane_bits, lanes, no_bits, transpose, vector_bits }

// Each word has the code that it's sorted by, and as many of the other planes' bits as fit. So
// there may be several layers of words. A layer has room for each part twice, since sorting moves
// words from one half to the other and back.
pub type Sorter {
  key_width: Size = 0,
  other_count: Size = 0,
  parts_before: List<Size> = [],  // how many have a lower code, for each code and one more
  starts: List<Size> = [],        // where each wanted code's words are, in every layer
  layers: List<List<u32>> = [],
}

pub fn Sorter.new() -> Sorter { Sorter {} }

fn Sorter.others_per_layer(self) -> Size { lane_bits - @key_width }

fn Sorter.layer_count(self) -> Size { layer_count(@key_width, @other_count) }

pub fn layer_count(key_width: Size, other_count: Size) -> Size {
  max(1, other_count.ceil_div(lane_bits - key_width))
}

// `part_counts` has the number of parts with each of the key's codes, and `wanted` the codes to
// sort out, in rising order. `others` are single planes.
pub fn Sorter.sort(edit self, key: Planes, part_counts: [u32], wanted: [u32], others: [[Vector]]) {
  (@key_width, @other_count) = (key.width, others.size)
  @parts_before = [0]
  for code, count in part_counts { @parts_before.push(@parts_before[code] + count) }
  @starts.grow_to(part_counts.size, 0)
  @layers.grow_to(@layer_count(), [])
  for layer in 0..@layer_count() {
    var sources = key.each_plane()
    sources.extend(others[layer * @others_per_layer()..].first_items(@others_per_layer()))

    // The last value's words are read a whole vector at a time.
    @layers[layer].grow_to((2 * key.length + 1) * vector_bits, 0)
    to_words(edit @layers[layer], sources, key.length)
    @sort_codes(layer, 0, part_counts.size, wanted, false)
  }
}

simd fn to_words(edit words: [u32], sources: [[Vector]], length: Size) {
  require sources.size <= lane_bits

  var square = [no_bits; lane_bits]
  for position in 0..length {
    for bit, plane in sources { square[bit] = plane[position] }
    transpose(edit square)
    edit target = words.chunk(position, vector_bits)
    for row in 0..lane_bits {
      for k in 0..lanes { target[row * lanes + k] = square[row][k] }
    }
  }
}

// A quicksort of the words whose codes are `low..high`, which are together in one half of the
// layer. The counts are known, so each pivot divides them as evenly as it can.
fn Sorter.sort_codes(
  edit self,
  layer: Size,
  low: Size,
  high: Size,
  wanted: [u32],
  is_in_second_half: Bool,
) {
  if wanted.is_empty() { return }

  half = @parts_before[@parts_before.size - 1]
  (start, end) = (@parts_before[low], @parts_before[high])
  if high - low == 1 {
    @starts[low] = if is_in_second_half { half + start } else { start }
    return
  }

  var pivot = low + 1 + @parts_before[low + 1..high - 1].partition_point(n => 2 * n < start + end)
  if pivot > low + 1 and @parts_before[pivot - 1] + @parts_before[pivot] > start + end {
    pivot -= 1
  }

  key_bits = u32((1 << @key_width) - 1)
  @layers[layer].edit_split(half, (edit first, edit second) => {
    if is_in_second_half {
      partition(second[start..end], edit first[start..end], key_bits, u32(pivot))
    } else {
      partition(first[start..end], edit second[start..end], key_bits, u32(pivot))
    }
  })

  lower_count = wanted.partition_point(code => code < pivot)
  @sort_codes(layer, low, pivot, wanted[..lower_count], not is_in_second_half)
  @sort_codes(layer, pivot, high, wanted[lower_count..], not is_in_second_half)
}

const group_size = 8

// For each choice among a group's lanes, lists those that are chosen and then the rest.
const chosen_first: [[u32; group_size]; 256] = list_lanes()

fn list_lanes() -> [[u32; group_size]; 256] {
  var orders = [[u32(0); group_size]; 256]
  for choice, edit order in orders {
    for k in 0..group_size { order[k] = u32(k) }
    order.sort_by(lane => (choice >> lane) & 1 == 0)
  }

  orders
}

// Copies the words whose code is below the pivot to the start of `to`, and the rest to its end.
simd fn partition(from: [u32], edit to: [u32], key_bits: u32, pivot: u32) {
  require to.size == from.size

  // A whole group is written at both ends of the gap, and what doesn't belong is overwritten later.
  simd512.enable()
  var low: Size = 0, high = to.size, at: Size = 0
  while high - low >= 2 * group_size {
    invariant at == low + from.size - high and high <= to.size

    var group = [u32(0); group_size], moved = [u32(0); group_size], lower: u32 = 0
    for k in 0..group_size { group[k] = from[at + k] }
    for k in 0..group_size {
      lower |= if group[k] & key_bits < pivot { u32(1) << k } else { 0 }
    }

    order = chosen_first[lower]
    for k in 0..group_size { moved[k] = group[order[k] % group_size] }
    for k in 0..group_size { to[low + k] = moved[k] }
    for k in 0..group_size { to[high - group_size + k] = moved[k] }
    low += lower.count_ones()
    high -= group_size - lower.count_ones()
    at += group_size
  }

  for word in from[at..] {
    is_lower = Int(word & key_bits < pivot)
    to[low] = word
    to[high - 1] = word
    low += is_lower
    high -= 1 - is_lower
  }
}

// Fills `vectors` with the planes of the parts that have a wanted code, and returns their length.
// The key's planes come first, and then the others.
pub fn Sorter.narrow(self, code: u32, edit vectors: List<Vector>) -> Size {
  count = @parts_before[Int(code) + 1] - @parts_before[code]
  length = count.ceil_div(vector_bits)
  vectors.grow_to((@key_width + @other_count) * length, no_bits)
  for layer in 0..@layer_count() {
    others_before = layer * @others_per_layer()
    first_bit = if layer == 0 { 0 } else { @key_width }
    end_bit = min(lane_bits, @key_width + @other_count - others_before)
    edit own = vectors[(others_before + first_bit) * length..(others_before + end_bit) * length]
    to_planes(edit own, @layers[layer][@starts[code]..], count, first_bit, end_bit)
  }

  length
}

// Makes a plane of each of some bits of the first `count` words.
simd fn to_planes(
  edit vectors: [Vector],
  words: [u32],
  count: Size,
  first_bit: Size,
  end_bit: Size,
) {
  require end_bit <= lane_bits

  length = count.ceil_div(vector_bits)
  var square = [no_bits; lane_bits]
  for position in 0..length {
    source = words.chunk(position, vector_bits)
    left = u32(min(count - position * vector_bits, vector_bits))
    for row in 0..lane_bits {
      for k in 0..lanes {
        word = source[row * lanes + k]
        square[row][k] = if u32(row * lanes + k) < left { word } else { 0 }
      }
    }

    transpose(edit square)
    for bit in first_bit..end_bit { vectors[(bit - first_bit) * length + position] = square[bit] }
  }
}
