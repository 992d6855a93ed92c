// The terms and lemmas that only the proofs in counts.stet use.
part of counts

// The number that the digits from a low `place` on stand for.
spec fn Counts.value_from(self, place: Int, band: Int, spot: Spot) -> Int {
  decreases low_digits - place

  if not (0 <= place < low_digits) { return high_value(@high, 0, band, spot) }
  Int(@low.get(band) is some(digits) and has(digits[place], spot))
    + 2 * @value_from(place + 1, band, spot)
}

// Whether one band's digit took a carry in and gave one out, and the other bands' were left alone.
spec fn is_carried(
  before: [Bits],
  after: [Bits],
  band: Int,
  carry_in: Bits,
  carry_out: Bits,
  falling: Bits,
) -> Bool {
  every any_band: Size {
    every spot: Spot {
      Int(has_in(after, any_band, spot)) - Int(has_in(before, any_band, spot))
        == if any_band == band {
          step_of(carry_in, falling, spot) - 2 * step_of(carry_out, falling, spot)
        } else {
          0
        }
    }
  }
}

proof fn carries_add_up(
  before: [List<Bits>],
  after: [List<Bits>],
  band: Size,
  carries: [Bits],
  falling: Bits,
  place: Int,
  any_band: Size,
  spot: Spot,
) {
  require carries.size == before.size + 1,
    0 <= place <= before.size <= after.size <= before.size + 1
  require every k in 0..before.size {
    is_carried(before[k], after[k], band, carries[k], carries[k + 1], falling)
  }

  require high_value(after, before.size, any_band, spot)
    == Int(any_band == band and has(carries[before.size], spot))
  decreases before.size - place
  claim is_stepped(
    high_value(before, place, any_band, spot),
    if any_band == band { step_of(carries[place], falling, spot) } else { 0 },
    high_value(after, place, any_band, spot),
  )

  if place < before.size {
    carries_add_up(before, after, band, carries, falling, place + 1, any_band, spot)
  }
}
