import random
import ./planes { batch_size, planes_of }

test "a value's planes have the codes of just its parts, in one layer or several" {
  (key_width, other_width) = (each(1, 4, 7), each(0, 5, 28, 32))
  var rng = random.new(1)
  keys = List.filled_by(5 * batch_size, _ => u32(rng.below(1 << key_width)))
  codes = List.filled_by(keys.size, _ => u32(rng.below(1 << other_width)))
  (key, other) = (planes_of(keys, key_width), planes_of(codes, other_width))
  var sorter = Sorter(), vectors = List<Vector>()
  wanted = List.filled_by(1 << key_width, code => u32(code)).filter(code => code % 5 != 0)
  sorter.sort(key, key.count_codes(1 << key_width), wanted, other.each_plane().repeat(2))
  for code in wanted {
    length = sorter.narrow(code, edit vectors)
    read_back = [
      (0, key_width),
      (key_width, other_width),
      (key_width + other_width, other_width),
    ].map(((first, width)) => {
      Planes { width, length, vectors: vectors[first * length..(first + width) * length] }.codes()
    })

    parts = List.filled_by(length * vector_bits, part => part).filter(i => read_back[0][i] == code)
    expected = List.filled_by(keys.size, part => part).filter(i => keys[i] == code)
    expect read_back[0].count(own => own != 0) == expected.size and read_back[1] == read_back[2]
    expect parts.map(i => read_back[1][i]).sorted() == expected.map(i => codes[i]).sorted()
  }
}
