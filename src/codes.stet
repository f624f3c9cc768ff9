// A list of numbers that takes a byte for each, until one needs more.

// Only one of the two lists is in use.
pub type Codes { narrow: List<u8> = [], wide: List<u32> = [] }

pub fn Codes.new() -> Codes { Codes {} }

pub spec fn Codes.items(self) -> [u32] {
  if @wide.is_empty() { @narrow.map(byte => u32(byte)) } else { @wide }
}

pub inline fn Codes.at(self, i: Size) -> u32 {
  claim i < @items().size and result == @items()[i]

  if @wide.is_empty() { @narrow[i] } else { @wide[i] }
}

pub inline fn Codes.push(edit self, code: u32) {
  claim @items() == (old self).items() + [code]

  if @wide.is_empty() and code <= u8.max_value() {
    @narrow.push(u8(code))
    return
  }

  if @wide.is_empty() { @wide = @narrow.take().map(byte => u32(byte)) }
  @wide.push(code)
}

pub fn Codes.shrink_to_fit(edit self) {
  @narrow.shrink_to_fit()
  @wide.shrink_to_fit()
}

pub fn Codes.list(self) -> List<u32> {
  claim result == @items()

  if @wide.is_empty() { @narrow.map(byte => u32(byte)) } else { @wide }
}

// Copies out the codes at these positions.
pub fn Codes.pick(self, positions: [Size], edit picked: [u32]) {
  require picked.size == positions.size

  if @wide.is_empty() {
    for i, position in positions { picked[i] = @narrow[position] }
  } else {
    for i, position in positions { picked[i] = @wide[position] }
  }
}

test "codes are kept, whatever their size" (small: List<u8>, any: List<u32>) {
  expected = small.map(byte => u32(byte)) + any + small.map(byte => u32(byte))
  var codes = Codes(), picked = List.filled(expected.size, u32(0))
  for code in expected { codes.push(code) }
  codes.pick(List<Size>.filled_by(expected.size, i => i).reversed(), edit picked)
  expect codes.list() == expected and picked == expected.reversed()
  expect List.filled_by(expected.size, i => codes.at(i)) == expected
}
