// A count for each candidate of some bands. Each binary digit of a band's counts is one vector, so
// a few instructions step all 512 of them.
import ./bits {
  Bits, Spot, band_of, bit_at, both, either, has, has_in, is_empty, no_bits, only_one, spot_of,
  without,
}

part proofs/counts

const low_digits = 4

pub type Counts {
  low: List<[Bits; low_digits]>,

  // A list for each higher digit, which is made when a count first needs it.
  high: List<List<Bits>> = [],
}

// The number that a candidate's digits stand for.
pub spec fn Counts.value(self, band: Int, spot: Spot) -> Int {
  opaque

  claim result >= 0

  low_value(@low.get(band) else [no_bits; low_digits], spot) + 16 * high_value(@high, 0, band, spot)
}

spec fn low_value(digits: [Bits; low_digits], spot: Spot) -> Int {
  Int(has(digits[0], spot))
    + 2 * Int(has(digits[1], spot))
    + 4 * Int(has(digits[2], spot))
    + 8 * Int(has(digits[3], spot))
}

// The number that the digits from `place` on stand for.
spec fn high_value(high: [List<Bits>], place: Int, band: Int, spot: Spot) -> Int {
  decreases high.size - place
  claim result >= 0

  digits = high.get(place) else return 0
  Int(has_in(digits, band, spot)) + 2 * high_value(high, place + 1, band, spot)
}

pub fn Counts.new(band_count: Size) -> Counts {
  claim every band: Size {
    every spot: Spot { result.value(band, spot) == 0 }
  }

  Counts { low: List.filled(band_count, [no_bits; low_digits]) }
}

pub spec fn step_of(changed: Bits, falling: Bits, spot: Spot) -> Int {
  if not has(changed, spot) { 0 } else if has(falling, spot) { -1 } else { 1 }
}

// Steps the count of each candidate in `changed`: down if it's also in `falling`, and otherwise up.
pub inline fn Counts.step(edit self, band: Size, changed: Bits, falling: Bits) {
  claim every any_band: Size {
    every spot: Spot {
      is_stepped(
        (old self).value(any_band, spot),
        if any_band == band { step_of(changed, falling, spot) } else { 0 },
        @value(any_band, spot),
      )
    }
  }

  carry = step_low(edit @low[band], changed, falling)
  if not is_empty(carry) { step_high(edit @high, @low.size, band, carry, falling) }
}

// A count can't be stepped below 0.
pub spec fn is_stepped(before: Int, step: Int, after: Int) -> Bool {
  before + step < 0 or after == before + step
}

// Returns the carry.
inline fn step_low(edit digits: [Bits; low_digits], changed: Bits, falling: Bits) -> Bits {
  claim every spot: Spot {
    low_value(digits, spot) + 16 * step_of(result, falling, spot)
      == low_value(old digits, spot) + step_of(changed, falling, spot)
  }

  var carry = changed
  for place in 0..low_digits {
    // The carry stands for the part of the step that the digits haven't taken yet.
    invariant every spot: Spot {
      low_value(digits, spot) + (1 << place) * step_of(carry, falling, spot)
        == low_value(old digits, spot) + step_of(changed, falling, spot)
    }

    carry = step_digit(edit digits[place], carry, falling)
  }

  carry
}

// Returns the carry.
inline fn step_digit(edit digit: Bits, changed: Bits, falling: Bits) -> Bits {
  claim every spot: Spot {
    Int(has(digit, spot)) + 2 * step_of(result, falling, spot)
      == Int(has(old digit, spot)) + step_of(changed, falling, spot)
  }

  before = digit
  digit = only_one(before, changed)
  both(changed, only_one(before, falling))
}

simd fn step_high(
  edit high: List<List<Bits>>,
  band_count: Size,
  band: Size,
  changed: Bits,
  falling: Bits,
) {
  claim every any_band: Size {
    every spot: Spot {
      is_stepped(
        high_value(old high, 0, any_band, spot),
        if any_band == band { step_of(changed, falling, spot) } else { 0 },
        high_value(high, 0, any_band, spot),
      )
    }
  }

  var carry = changed
  spec var carries: List<Bits> = [changed]
  for place in 0..high.size {
    invariant high.size == (old high).size
      and carries.size == place + 1
      and carries[0] == changed
      and carries[place] == carry
    invariant every done in 0..place {
      is_carried((old high)[done], high[done], band, carries[done], carries[done + 1], falling)
    }

    carry = step_digit(edit high[place][band], carry, falling)
    spec carries = carries + [carry]
  }

  if not is_empty(carry) {
    var digits = List.filled(band_count, no_bits)
    digits[band] = carry
    high.push(digits)
  }

  prove every any_band: Size {
    every spot: Spot {
      is_stepped(
        high_value(old high, 0, any_band, spot),
        if any_band == band { step_of(changed, falling, spot) } else { 0 },
        high_value(high, 0, any_band, spot),
      )
    }
  } by {
    carries_add_up(old high, high, band, carries, falling, 0, any_band, spot)
  }
}

// Returns the count at a position in the run of bands that starts at `first_band`.
pub inline fn Counts.at(self, first_band: Size, position: u32) -> Int {
  claim result == @value(first_band + band_of(position), spot_of(position))

  band = first_band + band_of(position)
  var high = 0
  for place, digits in reverse @high {
    invariant high == high_value(@high, place, band, spot_of(position))

    high = 2 * high + bit_at(digits[band], position)
  }

  (high << low_digits) + low_at(@low[band], position)
}

inline fn low_at(low: [Bits; low_digits], position: u32) -> Int {
  claim result == low_value(low, spot_of(position))

  group = bits.group_of(position)
  words = u64(low[0][group])
    | (u64(low[1][group]) << 16)
    | (u64(low[2][group]) << 32)
    | (u64(low[3][group]) << 48)

  // The product moves bits 0, 16, 32 and 48 to the top four.
  spread = (words >> bits.lane_of(position)) & 0x0001_0001_0001_0001
  Int((spread *% 0x1000_2000_4000_8000) >> 60)
}

// Takes sets of the bands from `first_band` on, which aren't all empty. It keeps only the members
// whose count is least, and returns that count.
pub inline fn Counts.keep_least(self, first_band: Size, edit sets: [Bits]) -> Int {
  claim every band in 0..sets.size {
    every spot: Spot {
      is_kept(
        has_in(old sets, band, spot),
        has_in(sets, band, spot),
        @value(first_band + band, spot),
        result,
      )
    }
  }

  claim has_any(sets) == has_any(old sets)

  var least = 0
  for place, digits in reverse @high {
    invariant every band in 0..sets.size {
      every spot: Spot {
        is_kept(
          has_in(old sets, band, spot),
          has_in(sets, band, spot),
          high_value(@high, place, first_band + band, spot),
          least,
        )
      }
    }

    own = digits[first_band..][..sets.size]
    least = 2 * least + keep_zeros(edit sets, band => own[band])
  }

  low = @low[first_band..][..sets.size]
  for place in reverse 0..low_digits {
    invariant every band in 0..sets.size {
      every spot: Spot {
        is_kept(
          has_in(old sets, band, spot),
          has_in(sets, band, spot),
          @value_from(place, first_band + band, spot),
          least,
        )
      }
    }

    least = 2 * least + keep_zeros(edit sets, band => low[band][place])
  }

  prove every band in 0..sets.size {
    every spot: Spot {
      @value_from(0, first_band + band, spot) == @value(first_band + band, spot)
    }
  }

  least
}

pub spec fn has_any(sets: [Bits]) -> Bool {
  any band in 0..sets.size {
    any spot: Spot { has_in(sets, band, spot) }
  }
}

// Whether a member was kept just if its count is the least.
pub spec fn is_kept(was_member: Bool, is_member: Bool, count: Int, least: Int) -> Bool {
  is_member == (was_member and count == least) and (not was_member or count >= least)
}

// Keeps the members whose digit is 0, or all of them if there are none. Returns the digit it kept.
inline fn keep_zeros(edit sets: [Bits], digit_of: pure fn(Size) -> Bits) -> Int {
  claim 0 <= result <= 1
  claim every band in 0..sets.size {
    every spot: Spot {
      is_kept(
        has_in(old sets, band, spot),
        has_in(sets, band, spot),
        Int(has(digit_of(band), spot)),
        result,
      )
    }
  }

  claim has_any(sets) == has_any(old sets)

  var zeros = no_bits
  for band, set in sets {
    invariant every spot: Spot {
      has(zeros, spot)
        == any done in 0..band { has_in(sets, done, spot) and not has(digit_of(done), spot) }
    }

    zeros = either(zeros, without(set, digit_of(band)))
  }

  if is_empty(zeros) { return 1 }
  for band in 0..sets.size {
    invariant every done in 0..band {
      every spot: Spot {
        has_in(sets, done, spot) == (has_in(old sets, done, spot) and not has(digit_of(done), spot))
      }
    }

    sets[band] = without(sets[band], digit_of(band))
  }

  0
}
