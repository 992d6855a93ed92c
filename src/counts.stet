// A count for each candidate of some bands. Each binary digit of a band's counts is one vector, so
// a few instructions step all 512 of them.
import ./bits { Bits, band_of, bit_at, both, either, groups_in, no_bits, only_one, without }

const low_digits = 4

pub type Counts {
  low: List<[Bits; low_digits]>,

  // A list for each higher digit, which is made when a count first needs it.
  high: List<List<Bits>> = [],
}

pub fn Counts.new(band_count: Size) -> Counts {
  Counts { low: List.filled(band_count, [no_bits; low_digits]) }
}

// Steps the count of each candidate in `changed`: down if it's also in `falling`, and otherwise up.
pub inline fn Counts.step(edit self, band: Size, changed: Bits, falling: Bits) {
  var carry = changed
  edit digits = @low[band]
  for place in 0..low_digits {
    digit = digits[place]
    digits[place] = only_one(digit, carry)
    carry = both(carry, only_one(digit, falling))
  }

  if groups_in(carry) != 0 { @step_high(band, carry, falling) }
}

simd fn Counts.step_high(edit self, band: Size, changed: Bits, falling: Bits) {
  var carry = changed
  for edit digits in @high {
    digit = digits[band]
    digits[band] = only_one(digit, carry)
    carry = both(carry, only_one(digit, falling))
  }

  if groups_in(carry) != 0 {
    var digits = List.filled(@low.size, no_bits)
    digits[band] = carry
    @high.push(digits)
  }
}

// Returns the count at a position in the run of bands that starts at `first_band`.
pub inline fn Counts.at(self, first_band: Size, position: u32) -> Int {
  band = first_band + band_of(position)
  (low, group) = (@low[band], bits.group_of(position))
  words = u64(low[0][group])
    | (u64(low[1][group]) << 16)
    | (u64(low[2][group]) << 32)
    | (u64(low[3][group]) << 48)

  // The product moves bits 0, 16, 32 and 48 to the top four.
  spread = (words >> bits.lane_of(position)) & 0x0001_0001_0001_0001
  var count = Int((spread *% 0x1000_2000_4000_8000) >> 60)
  for place, digits in @high {
    count |= bit_at(digits[band], position) << (low_digits + place)
  }

  count
}

// Takes sets of the bands from `first_band` on, which aren't all empty. It keeps only the members
// whose count is least, and returns that count.
pub inline fn Counts.keep_least(self, first_band: Size, edit sets: [Bits]) -> Int {
  var least = 0
  for digits in reverse @high {
    own = digits[first_band..][..sets.size]
    least = 2 * least + keep_zeros(edit sets, band => own[band])
  }

  low = @low[first_band..][..sets.size]
  for place in reverse 0..low_digits {
    least = 2 * least + keep_zeros(edit sets, band => low[band][place])
  }

  least
}

// Keeps the members whose digit is 0, or all of them if there are none. Returns the digit it kept.
inline fn keep_zeros(edit sets: [Bits], digit_of: fn(Size) -> Bits) -> Int {
  var zeros = no_bits
  for band, set in sets { zeros = either(zeros, without(set, digit_of(band))) }
  if groups_in(zeros) == 0 { return 1 }
  for band in 0..sets.size { sets[band] = without(sets[band], digit_of(band)) }
  0
}
