// The terms and lemmas that only the proofs in options.stet use.
part of options

// Whether the sets hold the first `count` positions, and no others.
spec fn are_members(sets: [Bits], positions: [u32], count: Int) -> Bool {
  0 <= count <= positions.size
    and are_distinct(positions)
    and (every option in 0..count { has_position(sets, positions[option]) })
    and every band in 0..sets.size {
      every spot: Spot {
        if has_in(sets, band, spot) {
          any option in 0..count {
            band_of(positions[option]) == band and spot_of(positions[option]) == spot
          }
        }
      }
    }
}

// Whether each band's groups come after those of the bands before it.
spec fn are_indexes(indexes: [BandIndex], members: [Bits]) -> Bool {
  indexes.size == members.size and every band, index in indexes {
    index.groups == groups_in(members[band])
      and every earlier in 0..band { indexes[earlier].end() <= index.first }
  }
}

spec fn BandIndex.end(self) -> Int { @first + @groups.count_ones() }

spec fn group_index(indexes: [BandIndex], position: u32) -> Int {
  index = indexes.get(band_of(position)) else return -1
  index.first + rank(index.groups, group_of(position))
}

// Whether each of the first `count` options is in its group's lane.
spec fn are_grouped(groups: [Group], indexes: [BandIndex], positions: [u32], count: Int) -> Bool {
  0 <= count <= positions.size and every option in 0..count {
    groups.get(group_index(indexes, positions[option])) is some(group)
      and group.options[lane_of(positions[option])] == option
  }
}

proof fn lanes_differ(indexes: [BandIndex], members: [Bits], first: u32, second: u32) {
  require are_indexes(indexes, members),
    has_position(members, first),
    has_position(members, second),
    first != second
  claim group_index(indexes, first) != group_index(indexes, second)
    or lane_of(first) != lane_of(second)

  bits.rank_rises(indexes[band_of(first)].groups, group_of(first), group_of(second))
  bits.rank_rises(indexes[band_of(second)].groups, group_of(second), group_of(first))
}

// Whether each offset is that of an option in the sets, or is yet to be set.
spec fn Options.are_turns(self, offsets: [u32; group_size], sets: [Bits], start: Int) -> Bool {
  every k in 0..group_size {
    offsets[k] == u32.max_value() or any option in 0..@count() {
      @is_in(sets, option) and offsets[k] == turn_of(option, start)
    }
  }
}
