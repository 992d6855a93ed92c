// What a role may become. Options are numbered in order of their change, and option 0 is the role's
// own color. They're also kept as sets, so that the search can deal with many at once.
import masks
import ./bits {
  Bits, Spot, band_of, band_size, flip, group_of, group_size, groups_in, has_in, lane_of, no_bits,
  pop_first, rank, spot_of,
}
import ./clashes { Candidate }
import ./counts

part proofs/options

pub type Options {
  pub readonly changes: List<u16>,  // In hundredths of a Distance.

  // The table's bands that hold an option, in order, and the options in each.
  pub readonly bands: List<u32>,
  pub readonly members: List<Bits>,

  // Where each option is in that run of bands.
  pub readonly positions: List<u32>,

  // An item for each group that holds an option, and where each band's items are.
  groups: List<Group>,
  band_indexes: List<BandIndex>,
} where changes.size > 0, positions.size == changes.size, members.size == bands.size
  claim @changes[0] == 0 and is_rising(@changes)
  claim every position in @positions { candidate_at(@bands, position) < 1 << 32 }
  claim are_members(@members, @positions, @positions.size)
  claim are_indexes(@band_indexes, @members)
  claim are_grouped(@groups, @band_indexes, @positions, @positions.size)

pub spec fn is_rising(changes: [u16]) -> Bool {
  every j in 0..changes.size {
    every i in 0..j { changes[i] <= changes[j] }
  }
}

pub spec fn are_distinct(numbers: [u32]) -> Bool {
  every j in 0..numbers.size {
    every i in 0..j { numbers[i] != numbers[j] }
  }
}

spec fn has_position(sets: [Bits], position: u32) -> Bool {
  has_in(sets, band_of(position), spot_of(position))
}

// Whether some sets, one for each of the options' bands, hold this option.
pub spec fn Options.is_in(self, sets: [Bits], option: Int) -> Bool {
  @positions.get(option) is some(position) and has_position(sets, position)
}

// Whether the sets hold nothing but options.
pub spec fn Options.covers(self, sets: [Bits]) -> Bool {
  sets.size == @members.size and every band in 0..sets.size {
    every spot: Spot {
      if has_in(sets, band, spot) { has_in(@members, band, spot) }
    }
  }
}

// The option in each lane, and its change. Both are 0 in a lane that has none.
pub data Group { options: [u32; group_size], changes: [u16; group_size] }

data BandIndex { groups: u32, first: u32 }

// The candidate at a position in a run of bands.
spec fn candidate_at(bands: [u32], position: u32) -> Int {
  (bands.get(position / band_size) else 0) * band_size + position % band_size
}

// The candidate that each option stands for.
pub spec fn Options.candidates(self) -> [Int] {
  @positions.map(position => candidate_at(@bands, position))
}

// The same for one option, which has its candidate's spot, and its candidate's band among its own.
pub spec fn Options.given(self, option: Int) -> Candidate {
  opaque

  claim if @positions.get(option) is some(position) {
    result == @candidates()[option]
      and spot_of(result) == spot_of(position)
      and @bands.get(band_of(position)) is some(band)
      and band == band_of(result)
  }

  u32.wrap(@candidates().get(option) else 0)
}

pub simd fn Options.new(take candidates: List<Candidate>, take changes: List<u16>) -> Options {
  require candidates.size > 0, changes.size == candidates.size
  proved require are_distinct(candidates), changes[0] == 0, is_rising(changes)
  claim result.changes == old changes
  claim every option, given in old candidates { result.candidates()[option] == given }

  var positions = candidates
  bands = renumber(edit positions)
  members = members_of(positions, bands.size)
  (band_indexes, group_count) = indexes_of(members)
  groups = groups_of(positions, changes, band_indexes, group_count, proof_only(members))
  Options { changes, bands, members, positions, groups, band_indexes }
}

// Turns candidates into positions in the run of bands that hold any, and returns those bands.
inline fn renumber(edit positions: [u32]) -> List<u32> {
  claim every i, candidate in old positions { candidate_at(result, positions[i]) == candidate }

  var last = u32(0)
  for candidate in positions { last = max(last, candidate) }
  var own_band = List.filled(band_of(last) + 1, u32(0)), bands = List<u32>()
  for candidate in positions { own_band[band_of(candidate)] = 1 }
  spec is_held = own_band
  for band, edit own in own_band {
    invariant every done in 0..band {
      if is_held[done] != 0 { bands.get(own_band[done]) is some(held) and held == done }
    }

    if own == 0 { continue }
    own = u32(bands.size)
    bands.push(u32(band))
  }

  for edit position in positions {
    position = own_band[band_of(position)] * band_size + position % band_size
  }

  bands
}

inline fn members_of(positions: [u32], band_count: Size) -> List<Bits> {
  proved require are_distinct(positions)
  claim result.size == band_count, are_members(result, positions, positions.size)

  var members = List.filled(band_count, no_bits)
  for position in positions { flip(edit members[band_of(position)], position) }

  members
}

// Also returns how many groups there are in all.
inline fn indexes_of(members: [Bits]) -> (List<BandIndex>, Size) {
  claim are_indexes(result.0, members)

  var indexes = List<BandIndex>(), count: Size = 0
  for set in members {
    indexes.push(BandIndex { groups: groups_in(set), first: u32(count) })
    count += groups_in(set).count_ones()
  }

  (indexes, count)
}

inline fn groups_of(
  positions: [u32],
  changes: [u16],
  indexes: [BandIndex],
  count: Size,
  members: ProofOnly<List<Bits>>,
) -> List<Group> {
  proved require are_members(members, positions, positions.size), are_indexes(indexes, members)
  claim are_grouped(result, indexes, positions, positions.size)

  var groups = List.filled(count, Group { options: [0; group_size], changes: [0; group_size] })
  for option, position in positions {
    prove every done in 0..option {
      group_index(indexes, positions[done]) != group_index(indexes, position)
        or lane_of(positions[done]) != lane_of(position)
    } by {
      lanes_differ(indexes, members, positions[done], position)
    }

    edit group = groups[indexes[band_of(position)].of(group_of(position))]
    group.options[lane_of(position)] = u32(option)
    group.changes[lane_of(position)] = changes[option]
  }

  groups
}

inline fn BandIndex.of(self, group: masks.Lane32) -> Size { Int(@first) + rank(@groups, group) }

pub fn Options.groups_in_band(self, own_band: Size) -> u32 {
  claim own_band < @members.size and result == groups_in(@members[own_band])

  @band_indexes[own_band].groups
}

pub inline fn Options.count(self) -> Size { @changes.size }
pub fn Options.largest_change(self) -> Int { Int(@changes[@changes.size - 1]) }

pub inline fn Options.candidate(self, option: Size) -> Candidate {
  claim option < @count() and result == @given(option)

  position = @positions[option]
  @bands[band_of(position)] * band_size + position % band_size
}

// Takes some of the members of each band, and visits each group that has any, with their lanes.
pub inline fn Options.each_group(self, sets: [Bits], visit: fn(Group, u16)) {
  for band, set in sets {
    index = @band_indexes[band]
    var left = groups_in(set)
    while left != 0 {
      group = pop_first(edit left)
      visit(@groups[index.of(group)], set[group])
    }
  }
}

pub proof fn has_some_option(options: Options, sets: [Bits]) {
  require options.covers(sets)
  claim counts.has_any(sets)
    == any option in 0..options.positions.size { options.is_in(sets, option) }
}

// Adds an option to some sets, or takes it out.
pub inline fn Options.toggle(self, edit sets: [Bits], option: Size) {
  claim if @covers(old sets) { @covers(sets) }
  claim every other in 0..@count() {
    @is_in(sets, other) == (@is_in(old sets, other) != (other == option))
  }

  position = @positions[option]

  flip(edit sets[band_of(position)], position)
}

// How far an option is after `start`, counting round to 0 after the last.
pub spec fn turn_of(option: Int, start: Int) -> Int {
  if option >= start { option - start } else { option - start + (1 << 32) }
}

// Returns the first option in some sets that aren't all empty. It counts from `start`, and goes
// round to 0 after the last.
pub inline fn Options.first_from(self, start: Size, sets: [Bits]) -> Size {
  claim if @covers(sets) {
    every option in 0..@count() {
      if @is_in(sets, option) {
        @is_in(sets, result) and turn_of(result, start) <= turn_of(option, start)
      }
    }
  }

  from = u32(start)
  var offsets = [u32.max_value(); group_size]
  for band, set in sets {
    invariant if @covers(sets) { @are_turns(offsets, sets, start) }
    invariant every option, position in @positions {
      if @covers(sets) and band_of(position) < band and @is_in(sets, option) {
        offsets[lane_of(position)] <= turn_of(option, start)
      }
    }

    index = @band_indexes[band]
    var left = groups_in(set)
    while left != 0 {
      invariant if @covers(sets) { @are_turns(offsets, sets, start) }
      invariant every option, position in @positions {
        if @covers(sets)
            and (band_of(position) < band
              or (band_of(position) == band and not has_bit(left, group_of(position))))
            and @is_in(sets, option) {
          offsets[lane_of(position)] <= turn_of(option, start)
        }
      }

      group = pop_first(edit left)
      own = @groups[index.of(group)]
      prove every k in 0..group_size {
        if @covers(sets) and has_bit(set[group], k) { @is_in(sets, own.options[k]) }
      } by {
        prove has_in(sets, band, Spot { group, lane: k })
      }

      keep_earliest(edit offsets, own, set[group], from)
    }
  }

  earliest(offsets) +% from
}

inline fn keep_earliest(edit offsets: [u32; group_size], group: Group, lanes: u16, start: u32) {
  claim every k in 0..group_size {
    offsets[k]
      == if has_bit(lanes, k) {
        min((old offsets)[k], turn_of(group.options[k], start))
      } else {
        (old offsets)[k]
      }
  }

  for k in 0..group_size {
    offset = if (lanes >> k) & 1 == 1 { group.options[k] -% start } else { u32.max_value() }
    offsets[k] = min(offsets[k], offset)
  }
}

inline fn earliest(offsets: [u32; group_size]) -> u32 {
  claim every k in 0..group_size { result <= offsets[k] }
  claim any k in 0..group_size { result == offsets[k] }

  var least = u32.max_value()
  for offset in offsets { least = min(least, offset) }
  least
}
