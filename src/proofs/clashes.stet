// The terms and lemmas that only the proofs in clashes.stet use.
part of clashes

spec fn are_mutual(panels: [Panel], band_count: Int) -> Bool {
  panels.size == band_count * band_count and every i in 0..band_count {
    every j in 0..band_count {
      is_mirror(panel_at(panels, band_count, i, j), panel_at(panels, band_count, j, i))
    }
  }
}

spec fn panel_at(panels: [Panel], band_count: Int, first: Int, second: Int) -> Panel {
  opaque

  panels.get(first * band_count + second) else Panel {}
}

spec fn is_mirror(first: Panel, second: Panel) -> Bool {
  opaque

  every cell: Cell { first.says(cell) == second.says(mirrored(cell)) }
}

spec fn cell_of(first: Candidate, second: Candidate) -> Cell {
  Cell {
    group: group_of(first),
    lane: lane_of(first),
    other: group_of(second),
    other_lane: lane_of(second),
  }
}

spec fn mirrored(cell: Cell) -> Cell {
  Cell { group: cell.other, lane: cell.other_lane, other: cell.group, other_lane: cell.lane }
}

spec fn holds(band: Band, at: Candidate, seen: Rgb, conditions: [Condition]) -> Bool {
  band.views.size == conditions.size
    and has_bit(band.groups, group_of(at))
    and every k, condition in conditions {
      band.look(k, group_of(at), lane_of(at)) == condition.appearance(seen)
    }
}

proof fn near_is_clash(
  first: Band,
  second: Band,
  i: Candidate,
  j: Candidate,
  candidates: [Rgb],
  conditions: [Condition],
  threshold: Threshold,
) {
  require i < candidates.size and holds(first, i, candidates[i], conditions)
  require j < candidates.size and holds(second, j, candidates[j], conditions)

  spec reach = min(threshold.units, beyond_all_looks)
  claim is_ever_near(first, second, reach * reach, cell_of(i, j))
    == clash(conditions, threshold, candidates[i], candidates[j])

  prove every k, condition in conditions {
    is_near(first, second, reach * reach, cell_of(i, j), k) == not meets(
      threshold,
      condition.appearance(candidates[i]),
      condition.appearance(candidates[j]),
    )
  } by {
    limit_is_threshold(
      condition.appearance(candidates[i]),
      condition.appearance(candidates[j]),
      threshold,
    )
  }
}

proof fn limit_is_threshold(first: Look, second: Look, threshold: Threshold) {
  spec reach = min(threshold.units, beyond_all_looks)
  claim (squared_distance(second, first) < reach * reach) == not meets(threshold, first, second)
}

spec fn Panel.compares(self, first: Band, second: Band, limit: Int) -> Bool {
  every cell: Cell { @says(cell) == is_ever_near(first, second, limit, cell) }
}

spec fn are_alike(bands: [Band]) -> Bool {
  every band in bands { band.views.size == bands[0].views.size }
}

proof fn comparisons_mirror(
  forward: Panel,
  backward: Panel,
  first: Band,
  second: Band,
  limit: Int,
) {
  require first.views.size == second.views.size
  require forward.compares(first, second, limit), backward.compares(second, first, limit)
  claim is_mirror(forward, backward)

  prove every cell: Cell {
    is_ever_near(first, second, limit, cell) == is_ever_near(second, first, limit, mirrored(cell))
  }
}

// A comparison's tiles have a bit for each of the first band's candidates, and a word for each of
// the second's.
spec fn tiles_say(tiles: Tiles, is_first: Bool, cell: Cell) -> Bool {
  in_tiles(tiles, if is_first { cell } else { mirrored(cell) })
}

spec fn Strip.place_of(self, cell: Cell) -> Int {
  @start + cell.lane * @mixed.count_ones() + rank(@mixed, cell.other)
}

spec fn Strip.end(self) -> Int { @start + group_size * @mixed.count_ones() }

spec fn is_stored(words: [u16], strip: Strip, cell: Cell) -> Bool {
  has_bit(words.get(strip.place_of(cell)) else 0, cell.other_lane)
}

proof fn is_in_strip(strip: Strip, cell: Cell) {
  require has_bit(strip.mixed, cell.other)
  claim rank(strip.mixed, cell.other) < strip.mixed.count_ones()
  claim strip.place_of(cell) < strip.end()
}

proof fn rank_falls(groups: u32, later: Lane32) {
  spec below = groups & ((u32(1) << later) - 1)
  claim if below != 0 {
    rank(groups & (groups -% 1), later) == rank(groups, later) - 1
  }
}
