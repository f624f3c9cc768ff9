// Packs the bits of the parts that share one value into short planes of their own.
//
// Only one part in 40 was made with a given tool, so its combinations are 40 times quicker to count
// that way. One sort serves all of an attribute's values: the planes are turned into a word for
// each part, the words are sorted by the attribute's code, and a value's words are turned back
// again.
import ./planes { Planes, Vector, lane_bits, lanes, no_bits, transpose, vector_bits }

// Each word has the code that it's sorted by, and as many of the other planes' bits as fit. So
// there may be several layers of words. The parts with code c are `starts[c]..starts[c + 1]` in
// each.
pub type Sorter {
  key_width: Size = 0,
  other_count: Size = 0,
  starts: List<u32> = [],
  layers: List<List<u32>> = [],
}

pub fn Sorter.new() -> Sorter { Sorter {} }

fn Sorter.others_per_layer(self) -> Size { lane_bits - @key_width }

fn Sorter.layer_count(self) -> Size { max(1, @other_count.ceil_div(@others_per_layer())) }

// `part_counts` has the number of parts with each of the key's codes. `others` are single planes.
pub fn Sorter.sort(edit self, key: Planes, part_counts: [u32], others: [[Vector]]) {
  (@key_width, @other_count) = (key.width, others.size)
  @starts = [0]
  for count in part_counts { @starts.push(@starts[@starts.size - 1] + count) }

  @layers.grow_to(@layer_count(), [])
  for layer in 0..@layer_count() {
    var sources = key.each_plane(), next = copy @starts
    sources.extend(others[layer * @others_per_layer()..].first_items(@others_per_layer()))

    // The last value's words are read a whole vector at a time.
    edit words = @layers[layer]
    words.grow_to((key.length + 1) * vector_bits, 0)
    scatter(edit words, edit next, sources, key.length, u32((1 << key.width) - 1))
  }
}

simd fn scatter(
  edit words: [u32],
  edit next: [u32],
  sources: [[Vector]],
  length: Size,
  key_bits: u32,
) {
  require sources.size <= lane_bits

  var square = [no_bits; lane_bits]
  for position in 0..length {
    for bit, plane in sources { square[bit] = plane[position] }
    transpose(edit square)
    for row in 0..lane_bits {
      for k in 0..lanes {
        word = square[row][k]
        edit at = next[word & key_bits]
        words[at] = word
        at += 1
      }
    }
  }
}

// Fills `vectors` with the planes of the parts that have this code, and returns their length. The
// key's planes come first, and then the others.
pub fn Sorter.narrow(self, code: u32, edit vectors: List<Vector>) -> Size {
  start = Int(@starts[code])
  count = @starts[Int(code) + 1] - start
  length = count.ceil_div(vector_bits)
  vectors.grow_to((@key_width + @other_count) * length, no_bits)
  for layer in 0..@layer_count() {
    others_before = layer * @others_per_layer()
    first_bit = if layer == 0 { 0 } else { @key_width }
    end_bit = min(lane_bits, @key_width + @other_count - others_before)
    edit wanted = vectors[(others_before + first_bit) * length..(others_before + end_bit) * length]
    gather(edit wanted, @layers[layer][start..], count, first_bit, end_bit)
  }

  length
}

// Makes a plane of each of some bits of the first `count` words.
simd fn gather(edit vectors: [Vector], words: [u32], count: Size, first_bit: Size, end_bit: Size) {
  require end_bit <= lane_bits

  length = count.ceil_div(vector_bits)
  var square = [no_bits; lane_bits]
  for position in 0..length {
    source = words.chunk(position, vector_bits)
    left = u32(min(count - position * vector_bits, vector_bits))
    for row in 0..lane_bits {
      for k in 0..lanes {
        word = source[row * lanes + k]
        square[row][k] = if u32(row * lanes + k) < left { word } else { 0 }
      }
    }

    transpose(edit square)
    for bit in first_bit..end_bit { vectors[(bit - first_bit) * length + position] = square[bit] }
  }
}
