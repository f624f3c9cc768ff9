import random

type BatchCount = Int where 0 <= it <= 5
type Width = Int where 0 <= it <= 11

// Later batches have wider codes, as they do when a file's values turn up one by one.
fn random_codes(seed: u64, batch_count: BatchCount, width: Width) -> List<u32> {
  var rng = random.new(seed)
  List.filled_by(batch_count * batch_size, part => {
    u32(rng.below(1 << min(width, 3 * (1 + part / batch_size))))
  })
}

// The planes get wider as the codes need them to.
pub fn planes_of(codes: [u32], min_width: Size = 0) -> Planes {
  var packer = Packer(), batch = [u32(0); batch_size], width = min_width
  for part in codes.chunks(batch_size) {
    batch[..].copy_from(part)
    width = max(width, u64(part.max() else 0).bit_width())
    packer.add(batch, width)
  }

  packer.finish()
}

test "packed codes are read back and counted" (seed: u64, batch_count: BatchCount, width: Width) {
  var codes = random_codes(seed, batch_count, width)
  planes = planes_of(codes)
  codes.grow_to(codes.size.round_up(vector_bits), 0)
  expect planes.codes() == codes

  var counts = List.filled(1 << width, u32(0))
  for code in codes { counts[code] += 1 }
  expect planes.count_codes(1 << width) == counts
}

test "a code can use all 32 bits" {
  codes = List.filled_by(vector_bits, part => u32.wrap(part * 0x9e37_79b9))
  expect planes_of(codes).codes() == codes
}
