// The SIMD comparisons. Comparing one group of candidates with another gives a *tile* of 16 by 16
// answers.
import masks
import ./bits { band_groups, group_size }
import ./color { Rgb }
import ./looks { Lane, Lights, Looks, Pairs, gaps, no_looks, squares, unpacked }
import ./vision { Condition }

// A word for each candidate of one group, with a bit for each candidate of the other.
pub type Tile = [u16; group_size]

// How a band looks under one condition.
pub type View {
  groups: [Looks; band_groups],

  // The corners of the box around each group, with a group in each lane.
  lows: [Looks; 2],
  highs: [Looks; 2],

  // The corners of the box around them all.
  low: Lane,
  high: Lane,
}

simd fn View.new(band: [Lights], condition: Condition) -> View {
  require 0 < band.size <= band_groups

  var groups = [no_looks; band_groups], lows = [no_looks; 2], highs = [no_looks; 2]
  for group, lights in band {
    groups[group] = lights.under(condition)
    (low, high) = looks.corners(groups[group..group + 1])
    lows[group / group_size].put(group % group_size, low)
    highs[group / group_size].put(group % group_size, high)
  }

  (low, high) = looks.corners(groups[..band.size])
  View { groups, lows, highs, low, high }
}

// The answers for two bands. The masks have a word for each group of the first band, and a bit for
// each group of the second. In a tile that's in neither mask, no two candidates clash.
pub type Comparison {
  pub readonly full: [u32; band_groups] = [0; band_groups],   // All clash.
  pub readonly mixed: [u32; band_groups] = [0; band_groups],  // Some do.

  // Only a mixed tile is filled in. It has a word for each candidate of the second band's group.
  pub readonly tiles: [[Tile; band_groups]; band_groups] =
    [[[0; group_size]; band_groups]; band_groups],

  // Scratch space.
  doubts: List<Doubt> = [],
}

// A group of the first band, and those of the second whose boxes are near it under a condition.
data Doubt { condition: Size, group: u32, others: u32 }

pub fn Comparison.new() -> Comparison { Comparison {} }

// A band's view under each condition, and a bit for each group that it has.
pub data Band { views: List<View>, groups: u32 }

pub fn Band.new(colors: [Rgb], conditions: [Condition]) -> Band {
  lights = colors.chunks(group_size).map(group => Lights(group))
  Band {
    views: conditions.map(condition => View(lights, condition)),
    groups: u32((1 << lights.size) - 1),
  }
}

// Compares every candidate of one band with every candidate of another, under all conditions. Two
// clash if the square of their distance is ever below `limit`. Their groups' boxes are compared
// first, which settles a tile if they're wholly near or wholly far.
pub simd fn Comparison.compare(edit self, first: Band, second: Band, limit: i32) {
  var full = [u32(0); band_groups], open = [u32(0); band_groups]
  @doubts.clear()
  for condition, own in first.views {
    other = second.views[condition]
    var groups = against_box(own, other.low, other.high, limit).near & first.groups
    while groups != 0 {
      group = groups.trailing_zeros() % band_groups
      groups &= groups - 1
      (half, lane) = (group / group_size, group % group_size)
      found = against_box(other, own.lows[half].lane(lane), own.highs[half].lane(lane), limit)
      full[group] |= found.inside & second.groups
      open[group] |= found.near & second.groups
      @doubts.push(Doubt { condition, group: u32(group), others: found.near & second.groups })
    }
  }

  for group in 0..band_groups { open[group] &= ~full[group] }

  // Each open tile gathers the clashes under each condition that's in doubt. Until it's started, it
  // holds the last comparison's answers, which aren't kept.
  var started = [u32(0); band_groups]
  for doubt in @doubts {
    group = Int(doubt.group) % band_groups
    own = first.views[doubt.condition].groups[group]
    others = second.views[doubt.condition].groups
    var left = doubt.others & open[group]
    earlier = started[group]
    started[group] |= left
    while left != 0 {
      other = left.trailing_zeros() % band_groups
      left &= left - 1
      found = clash_tile(own, others[other], limit)
      kept = u16(0) -% u16.wrap((earlier >> other) & 1)
      edit tile = @tiles[group][other]
      for k in 0..group_size { tile[k] = (tile[k] & kept) | found[k] }
    }
  }

  // A box is loose, so an open tile may turn out to be full or empty after all.
  for group in 0..band_groups {
    var left = open[group], some_clash = u32(0), all_clash = u32(0)
    while left != 0 {
      other = left.trailing_zeros() % band_groups
      left &= left - 1
      tile = @tiles[group][other]
      some_clash |= u32(masks.bitmask_x16(k => tile[k] != 0) != 0) << other
      all_clash |= u32(masks.bitmask_x16(k => tile[k] != 0xffff) == 0) << other
    }

    @full[group] = full[group] | all_clash
    @mixed[group] = some_clash & ~all_clash
  }
}

// A bit for each group that may have a look near one in a box, and for each that has no other kind.
data Nearness { near: u32, inside: u32 }

inline fn against_box(view: View, low: Lane, high: Lane, limit: i32) -> Nearness {
  var near = u32(0), inside = u32(0)
  for half in 0..2 {
    (first_least, first_most) = spans(
      view.lows[half].lightness_and_a,
      view.highs[half].lightness_and_a,
      low.lightness_and_a,
      high.lightness_and_a,
    )
    (second_least, second_most) = spans(view.lows[half].b, view.highs[half].b, low.b, high.b)
    is_near = masks.bitmask_x16(k => squares(first_least, k) +% squares(second_least, k) < limit)
    is_inside = masks.bitmask_x16(k => squares(first_most, k) +% squares(second_most, k) < limit)
    near |= u32(is_near) << (16 * half)
    inside |= u32(is_inside) << (16 * half)
  }

  Nearness { near, inside }
}

// The least and the most that a coordinate in each lane's box can differ from one in another box.
// The most is negated, which its square hides.
inline fn spans(
  lows: [u32; group_size],
  highs: [u32; group_size],
  low: u32,
  high: u32,
) -> (Pairs, Pairs) {
  above = gaps(unpacked(lows), unpacked([high; group_size]))
  below = gaps(unpacked([low; group_size]), unpacked(highs))
  var least = above, most = above
  for k in 0..2 * group_size { least[k] = max(max(above[k], below[k]), 0) }
  for k in 0..2 * group_size { most[k] = min(above[k], below[k]) }
  (least, most)
}

// Returns a word for each of `others`, with a bit for each of `own` that it clashes with.
inline fn clash_tile(own: Looks, others: Looks, limit: i32) -> Tile {
  var found = [u32(0); group_size]
  for lane in reverse 0..group_size {
    excess = others.squared_distances(own.lane(lane), 0 -% limit)
    for k in 0..group_size { found[k] = (found[k] <<% 1) | (u32.wrap(excess[k]) >> 31) }
  }

  var tile = [u16(0); group_size]
  for k in 0..group_size { tile[k] = u16.wrap(found[k]) }
  tile
}
