import random
import ./bits { band_size, flip }

test "counts go up and down as plain numbers do" (seed: u64) {
  var rng = random.new(seed), counts = Counts(3), expected = [0; 4]
  positions = [u32(0), 17, 511, band_size + 300]
  for _ in 0..rng.below(300) {
    band = rng.below(2)
    var changed = no_bits, falling = no_bits
    for i, position in positions {
      if band_of(position) != band or rng.chance(0.2) { continue }
      is_falling = expected[i] > 0 and rng.chance(0.3)
      flip(edit changed, position)
      if is_falling { flip(edit falling, position) }
      expected[i] += if is_falling { -1 } else { 1 }
    }

    counts.step(1 + band, changed, falling)
  }

  var sets = [no_bits; 2]
  for position in positions { flip(edit sets[band_of(position)], position) }
  least = counts.keep_least(1, edit sets)
  expect least == expected.min()
  for i, position in positions {
    expect counts.at(1, position) == expected[i]
    expect bit_at(sets[band_of(position)], position) == Int(expected[i] == least)
  }
}
