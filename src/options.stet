// What a role may become. Options are numbered in order of their change, and option 0 is the role's
// own color. They're also kept as sets, so that the search can deal with many at once.
import ./bits { Bits, band_of, band_size, flip, group_of, group_size, groups_in, lane_of, no_bits }
import ./clashes { Candidate }

pub type Options {
  pub readonly changes: List<u16>,  // In hundredths of a Distance.

  // The table's bands that hold an option, in order, and the options in each.
  pub readonly bands: List<u32>,
  pub readonly members: List<Bits>,

  // Where each option is in that run of bands.
  pub readonly positions: List<u32>,

  // An item for each group that holds an option, and where each band's items are.
  groups: List<Group>,
  band_indexes: List<BandIndex>,
} where changes.size > 0, positions.size == changes.size, members.size == bands.size

// The option in each lane, and its change. Both are 0 in a lane that has none.
pub data Group { options: [u32; group_size], changes: [u16; group_size] }

data BandIndex { groups: u32, first: u32 }

// The candidate at a position in a run of bands.
spec fn candidate_at(bands: [u32], position: u32) -> Int {
  (bands.get(position / band_size) else 0) * band_size + position % band_size
}

// The candidate that each option stands for.
pub spec fn Options.candidates(self) -> [Int] {
  @positions.map(position => candidate_at(@bands, position))
}

// No candidate may be given twice.
pub simd fn Options.new(take candidates: List<Candidate>, take changes: List<u16>) -> Options {
  require candidates.size > 0, changes.size == candidates.size
  claim result.changes == old changes
  claim every option, given in old candidates { result.candidates()[option] == given }

  var last = u32(0)
  for candidate in candidates { last = max(last, candidate) }
  var own_band = List.filled(band_of(last) + 1, u32(0)), bands = List<u32>()
  for candidate in candidates { own_band[band_of(candidate)] = 1 }
  spec is_held = own_band
  prove every candidate in candidates { is_held[band_of(candidate)] != 0 }
  for band, edit own in own_band {
    invariant every later in band..own_band.size { own_band[later] == is_held[later] }
    invariant every done in 0..band {
      if is_held[done] != 0 { bands.get(own_band[done]) is some(held) and held == done }
    }

    if own == 0 { continue }
    own = u32(bands.size)
    bands.push(u32(band))
  }

  spec given = candidates
  var positions = candidates, members = List.filled(bands.size, no_bits)
  for option, edit position in positions {
    invariant every later in option..positions.size { positions[later] == given[later] }
    invariant every done in 0..option { candidate_at(bands, positions[done]) == given[done] }

    position = own_band[band_of(position)] * band_size + position % band_size
    flip(edit members[band_of(position)], position)
  }

  var group_count = 0, band_indexes = List<BandIndex>()
  for set in members {
    band_indexes.push(BandIndex { groups: groups_in(set), first: u32(group_count) })
    group_count += groups_in(set).count_ones()
  }

  var groups =
    List.filled(group_count, Group { options: [0; group_size], changes: [0; group_size] })
  for option, position in positions {
    edit group = groups[band_indexes[band_of(position)].of(group_of(position))]
    group.options[lane_of(position)] = u32(option)
    group.changes[lane_of(position)] = changes[option]
  }

  Options { changes, bands, members, positions, groups, band_indexes }
}

inline fn BandIndex.of(self, group: Size) -> Size {
  Int(@first) + (@groups & ((u32(1) << group) - 1)).count_ones()
}

pub fn Options.groups_in_band(self, own_band: Size) -> u32 { @band_indexes[own_band].groups }

pub inline fn Options.count(self) -> Size { @changes.size }
pub fn Options.largest_change(self) -> Int { Int(@changes[@changes.size - 1]) }

pub inline fn Options.candidate(self, option: Size) -> Candidate {
  claim option < @count() and result == @candidates()[option]

  position = @positions[option]
  @bands[band_of(position)] * band_size + position % band_size
}

// Takes some of the members of each band, and visits each group that has any, with their lanes.
pub inline fn Options.each_group(self, sets: [Bits], visit: fn(Group, u16)) {
  for band, set in sets {
    index = @band_indexes[band]
    var left = groups_in(set)
    while left != 0 {
      group = left.trailing_zeros() % 32
      left &= left - 1
      visit(@groups[index.of(group)], set[group])
    }
  }
}

// Returns the first option in some sets that aren't all empty. It counts from `start`, and goes
// round to 0 after the last.
pub inline fn Options.first_from(self, start: Size, sets: [Bits]) -> Size {
  var offsets = [u32.max_value(); group_size]
  @each_group(sets, (group, lanes) => {
    for k in 0..group_size {
      offset = if (lanes >> k) & 1 == 1 { group.options[k] -% u32(start) } else { u32.max_value() }
      offsets[k] = min(offsets[k], offset)
    }
  })

  var least = u32.max_value()
  for offset in offsets { least = min(least, offset) }
  least +% u32(start)
}
