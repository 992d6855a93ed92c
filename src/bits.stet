// Sets of candidates. A *group* is 16 candidates, one for each lane of a vector, and a *band* is 32
// groups, so a set within one band is a single vector.
import masks

pub const group_size = 16
pub const band_groups = 32
pub const band_size = group_size * band_groups

// A bit for each candidate of a band, in a word for each group.
pub type Bits = [u16; band_groups]

pub const no_bits: Bits = [0; band_groups]

// A band, and a bit for some of its groups.
pub data Groups { band: u32, groups: u32 }

// These take apart a position in a run of bands.
pub inline fn band_of(position: u32) -> Size { Int(position / band_size) }
pub inline fn group_of(position: u32) -> masks.Lane32 { Int(position / group_size % band_groups) }
pub inline fn lane_of(position: u32) -> masks.Lane16 { Int(position % group_size) }

// A place in a band.
pub data Spot { group: masks.Lane32, lane: masks.Lane16 }

pub spec fn spot_of(position: u32) -> Spot {
  Spot { group: group_of(position), lane: lane_of(position) }
}

pub spec fn has(set: Bits, spot: Spot) -> Bool { has_bit(set[spot.group], spot.lane) }

// Whether a run of sets has a member in this band and spot.
pub spec fn has_in(sets: [Bits], band: Int, spot: Spot) -> Bool {
  sets.get(band) is some(set) and has(set, spot)
}

// Returns 1 if a position's bit is set in its own band's bits.
pub inline fn bit_at(set: Bits, position: u32) -> Int {
  claim result == Int(has(set, spot_of(position)))

  Int((set[group_of(position)] >> lane_of(position)) & 1)
}

pub inline fn flip(edit set: Bits, position: u32) {
  claim every spot: Spot {
    has(set, spot) == (has(old set, spot) != (spot == spot_of(position)))
  }

  set[group_of(position)] ^= u16(1) << lane_of(position)
}

// Removes the first of some groups, and returns it.
pub inline fn pop_first(edit groups: u32) -> masks.Lane32 {
  proved require groups != 0
  claim has_bit(old groups, result) and every k in 0..result { not has_bit(old groups, k) }
  claim every k in 0..band_groups {
    has_bit(groups, k) == (has_bit(old groups, k) and k != result)
  }

  first = groups.trailing_zeros() % band_groups
  groups &= groups - 1
  first
}

// Returns how many of some groups come before this one.
pub inline fn rank(groups: u32, group: masks.Lane32) -> masks.Lane32 {
  (groups & ((u32(1) << group) - 1)).count_ones()
}

pub proof fn rank_rises(groups: u32, group: masks.Lane32, later: masks.Lane32) {
  require has_bit(groups, group)
  claim rank(groups, group) < groups.count_ones()
  claim if group < later { rank(groups, group) < rank(groups, later) }
}

// Returns a bit for each group that has a member.
pub inline fn groups_in(set: Bits) -> u32 {
  claim every k in 0..band_groups { has_bit(result, k) == (set[k] != 0) }

  masks.bitmask_x32(k => set[k] != 0)
}

pub inline fn is_empty(set: Bits) -> Bool {
  claim if result {
    every spot: Spot { not has(set, spot) }
  } else {
    has(set, first_member(set))
  }

  groups_in(set) == 0
}

pub spec fn first_member(set: Bits) -> Spot {
  group = groups_in(set).trailing_zeros() % band_groups
  Spot { group, lane: set[group].trailing_zeros() % group_size }
}

pub inline fn whole_groups(groups: u32) -> Bits {
  claim every k in 0..band_groups {
    result[k] == if has_bit(groups, k) { 0xffff } else { 0 }
  }

  var result = no_bits
  for k in 0..band_groups {
    result[k] = if (groups >> k) & 1 == 1 { 0xffff } else { 0 }
  }

  result
}

pub inline fn both(first: Bits, second: Bits) -> Bits {
  claim every spot: Spot {
    has(result, spot) == (has(first, spot) and has(second, spot))
  }

  var result = first
  for k in 0..band_groups { result[k] = first[k] & second[k] }
  result
}

pub inline fn either(first: Bits, second: Bits) -> Bits {
  claim every spot: Spot { has(result, spot) == (has(first, spot) or has(second, spot)) }

  var result = first
  for k in 0..band_groups { result[k] = first[k] | second[k] }
  result
}

pub inline fn only_one(first: Bits, second: Bits) -> Bits {
  claim every spot: Spot { has(result, spot) == (has(first, spot) != has(second, spot)) }

  var result = first
  for k in 0..band_groups { result[k] = first[k] ^ second[k] }
  result
}

pub inline fn without(first: Bits, second: Bits) -> Bits {
  claim every spot: Spot {
    has(result, spot) == (has(first, spot) and not has(second, spot))
  }

  var result = first
  for k in 0..band_groups { result[k] = first[k] & ~second[k] }
  result
}
