// The SIMD comparisons. Comparing one group of candidates with another gives a *tile* of 16 by 16
// answers.
import masks { Lane16, Lane32 }
import ./bits { band_groups, band_size, group_size }
import ./color { Look, Rgb, squared_distance }
import ./looks {
  Lane, Lights, Looks, Pairs, gaps, high_half, is_in_box, low_half, no_looks, squares, unpacked,
}
import ./vision { Condition }

// A word for each candidate of one group, with a bit for each candidate of the other.
pub type Tile = [u16; group_size]

// How a band looks under one condition.
pub type View {
  groups: [Looks; band_groups],

  // The corners of the box around each group, with a group in each lane.
  lows: [Looks; 2],
  highs: [Looks; 2],

  // The corners of the box around them all.
  low: Lane,
  high: Lane,

  group_count: ProofOnly<Int>,
}
  claim are_boxed(@groups, @lows, @highs, band_groups)
  claim every group in 0..band_groups {
    if group < @group_count { @groups[group].is_within(@low.look(), @high.look()) }
  }

inline fn corner(corners: [Looks; 2], group: Lane32) -> Lane {
  corners[group / group_size].lane(group % group_size)
}

spec fn are_boxed(
  groups: [Looks; band_groups],
  lows: [Looks; 2],
  highs: [Looks; 2],
  count: Int,
) -> Bool {
  every group in 0..band_groups {
    if group < count {
      groups[group].is_within(corner(lows, group).look(), corner(highs, group).look())
    }
  }
}

simd fn View.new(band: [Lights], condition: Condition) -> View {
  require 0 < band.size <= band_groups
  claim result.group_count == band.size
  claim every group, lights in band {
    lights.under(condition) returns _ and result.groups[group] == lights.under(condition)
  }

  var groups = [no_looks; band_groups], lows = [no_looks; 2], highs = [no_looks; 2]
  for group, lights in band {
    invariant are_boxed(groups, lows, highs, band_groups)
    invariant every done in 0..group {
      band[done].under(condition) returns _ and groups[done] == band[done].under(condition)
    }

    groups[group] = lights.under(condition)
    (low, high) = looks.corners(groups[group..group + 1])
    lows[group / group_size].put(group % group_size, low)
    highs[group / group_size].put(group % group_size, high)
  }

  (low, high) = looks.corners(groups[..band.size])
  View { groups, lows, highs, low, high, group_count: proof_only(band.size) }
}

// The answers for two bands. The masks have a word for each group of the first band, and a bit for
// each group of the second. In a tile that's in neither mask, no two candidates clash.
pub type Comparison {
  pub readonly full: [u32; band_groups] = [0; band_groups],   // All clash.
  pub readonly mixed: [u32; band_groups] = [0; band_groups],  // Some do.

  // Only a mixed tile is filled in. It has a word for each candidate of the second band's group.
  pub readonly tiles: [[Tile; band_groups]; band_groups] =
    [[[0; group_size]; band_groups]; band_groups],

  // Scratch space.
  doubts: List<Doubt> = [],
}

// A group of the first band, and those of the second whose boxes are near it under a condition.
data Doubt { condition: Size, group: u32, others: u32 }

pub fn Comparison.new() -> Comparison { Comparison {} }

// A band's view under each condition, and a bit for each group that it has.
pub type Band { pub readonly views: List<View>, pub readonly groups: u32 }
  claim every view in @views {
    every group in 0..band_groups { has_bit(@groups, group) == (group < view.group_count) }
  }

pub spec fn Band.look(self, condition: Int, group: Lane32, lane: Lane16) -> Look {
  (@views.get(condition)?.groups[group] else no_looks).look(lane)
}

pub fn Band.new(colors: [Rgb], conditions: [Condition]) -> Band {
  require 0 < colors.size <= band_size
  claim result.views.size == conditions.size
  claim every i in 0..colors.size { has_bit(result.groups, i / group_size) }
  claim every k, condition in conditions {
    every i, seen in colors {
      condition.look(seen) returns _
        and result.look(k, i / group_size, i % group_size) == condition.look(seen)
    }
  }

  lights = List.filled_by(colors.size.ceil_div(group_size), group => {
    Lights(colors[group * group_size..].first_items(group_size))
  })

  prove every i, seen in colors {
    identical(lights[i / group_size].lane(i % group_size), seen.light())
  }

  Band {
    views: conditions.map(condition => View(lights, condition)),
    groups: first_bits(lights.size),
  }
}

fn first_bits(count: Size) -> u32 {
  require count <= band_groups
  claim every k in 0..band_groups { has_bit(result, k) == (k < count) }

  u32((u64(1) << count) - 1)
}

// Compares every candidate of one band with every candidate of another, under all conditions. Two
// clash if the square of their distance is ever below `limit`. Their groups' boxes are compared
// first, which settles a tile if they're wholly near or wholly far.
pub simd fn Comparison.compare(edit self, first: Band, second: Band, limit: i32) {
  var full = [u32(0); band_groups], open = [u32(0); band_groups]
  @doubts.clear()
  for condition, own in first.views {
    other = second.views[condition]
    var groups = against_box(own, other.low, other.high, limit).near & first.groups
    while groups != 0 {
      group = groups.trailing_zeros() % band_groups
      groups &= groups - 1
      (half, lane) = (group / group_size, group % group_size)
      found = against_box(other, own.lows[half].lane(lane), own.highs[half].lane(lane), limit)
      full[group] |= found.inside & second.groups
      open[group] |= found.near & second.groups
      @doubts.push(Doubt { condition, group: u32(group), others: found.near & second.groups })
    }
  }

  for group in 0..band_groups { open[group] &= ~full[group] }

  // Each open tile gathers the clashes under each condition that's in doubt. Until it's started, it
  // holds the last comparison's answers, which aren't kept.
  var started = [u32(0); band_groups]
  for doubt in @doubts {
    group = Int(doubt.group) % band_groups
    own = first.views[doubt.condition].groups[group]
    others = second.views[doubt.condition].groups
    var left = doubt.others & open[group]
    earlier = started[group]
    started[group] |= left
    while left != 0 {
      other = left.trailing_zeros() % band_groups
      left &= left - 1
      found = clash_tile(own, others[other], limit)
      kept = u16(0) -% u16.wrap((earlier >> other) & 1)
      edit tile = @tiles[group][other]
      for k in 0..group_size { tile[k] = (tile[k] & kept) | found[k] }
    }
  }

  // A box is loose, so an open tile may turn out to be full or empty after all.
  for group in 0..band_groups {
    var left = open[group], some_clash = u32(0), all_clash = u32(0)
    while left != 0 {
      other = left.trailing_zeros() % band_groups
      left &= left - 1
      tile = @tiles[group][other]
      some_clash |= u32(masks.bitmask_x16(k => tile[k] != 0) != 0) << other
      all_clash |= u32(masks.bitmask_x16(k => tile[k] != 0xffff) == 0) << other
    }

    @full[group] = full[group] | all_clash
    @mixed[group] = some_clash & ~all_clash
  }
}

// A bit for each group that may have a look near one in a box, and for each that has no other kind.
data Nearness { near: u32, inside: u32 }

spec fn Nearness.allows(self, group: Int, is_near: Bool) -> Bool {
  if is_near { has_bit(@near, group) } else { not has_bit(@inside, group) }
}

inline fn against_box(view: View, low: Lane, high: Lane, limit: i32) -> Nearness {
  // The boxes never settle a pair wrongly.
  claim every group in 0..band_groups {
    every lane in 0..group_size {
      every look: Look {
        if is_in_box(look, low.look(), high.look()) {
          result.allows(group, squared_distance(view.groups[group].look(lane), look) < limit)
        }
      }
    }
  } by {
    boxes_bound_distance(
      view.groups[group].look(lane),
      corner(view.lows, group).look(),
      corner(view.highs, group).look(),
      look,
      low.look(),
      high.look(),
    )
  }

  (first_near, first_inside) = against_half(view.lows[0], view.highs[0], low, high, limit)
  (second_near, second_inside) = against_half(view.lows[1], view.highs[1], low, high, limit)
  Nearness { near: joined(first_near, second_near), inside: joined(first_inside, second_inside) }
}

inline fn joined(low: u16, high: u16) -> u32 {
  claim every k in 0..32 {
    has_bit(result, k) == if k < 16 { has_bit(low, k) } else { has_bit(high, k - 16) }
  }

  u32(low) | (u32(high) << 16)
}

inline fn against_half(lows: Looks, highs: Looks, low: Lane, high: Lane, limit: i32) -> (u16, u16) {
  claim every k in 0..group_size {
    has_bit(result.0, k)
      == (least_square(lows.look(k), highs.look(k), low.look(), high.look()) < limit)
  }

  claim every k in 0..group_size {
    has_bit(result.1, k)
      == (most_square(lows.look(k), highs.look(k), low.look(), high.look()) < limit)
  }

  (first_least, first_most) =
    spans(lows.lightness_and_a, highs.lightness_and_a, low.lightness_and_a, high.lightness_and_a)
  (second_least, second_most) = spans(lows.b, highs.b, low.b, high.b)
  (
    masks.bitmask_x16(k => squares(first_least, k) +% squares(second_least, k) < limit),
    masks.bitmask_x16(k => squares(first_most, k) +% squares(second_most, k) < limit),
  )
}

spec fn square(number: Int) -> Int { number * number }

spec fn least_gap(low: Int, high: Int, other_low: Int, other_high: Int) -> Int {
  max(max(low - other_high, other_low - high), 0)
}

spec fn most_gap(low: Int, high: Int, other_low: Int, other_high: Int) -> Int {
  min(low - other_high, other_low - high)
}

spec fn least_square(low: Look, high: Look, other_low: Look, other_high: Look) -> Int {
  square(least_gap(low.lightness, high.lightness, other_low.lightness, other_high.lightness))
    + square(least_gap(low.a, high.a, other_low.a, other_high.a))
    + square(least_gap(low.b, high.b, other_low.b, other_high.b))
}

spec fn most_square(low: Look, high: Look, other_low: Look, other_high: Look) -> Int {
  square(most_gap(low.lightness, high.lightness, other_low.lightness, other_high.lightness))
    + square(most_gap(low.a, high.a, other_low.a, other_high.a))
    + square(most_gap(low.b, high.b, other_low.b, other_high.b))
}

proof fn gap_is_bounded(x: Int, low: Int, high: Int, y: Int, other_low: Int, other_high: Int) {
  require low <= x <= high, other_low <= y <= other_high
  claim square(least_gap(low, high, other_low, other_high)) <= (x - y) * (x - y)
  claim (x - y) * (x - y) <= square(most_gap(low, high, other_low, other_high))
}

proof fn boxes_bound_distance(
  look: Look,
  low: Look,
  high: Look,
  other: Look,
  other_low: Look,
  other_high: Look,
) {
  require is_in_box(look, low, high), is_in_box(other, other_low, other_high)
  claim least_square(low, high, other_low, other_high) <= squared_distance(look, other)
  claim squared_distance(look, other) <= most_square(low, high, other_low, other_high)

  gap_is_bounded(
    look.lightness, low.lightness, high.lightness, other.lightness, other_low.lightness,
    other_high.lightness,
  )
  gap_is_bounded(look.a, low.a, high.a, other.a, other_low.a, other_high.a)
  gap_is_bounded(look.b, low.b, high.b, other.b, other_low.b, other_high.b)
}

// The least and the most that a coordinate in each lane's box can differ from one in another box.
// The most is negated, which its square hides.
inline fn spans(
  lows: [u32; group_size],
  highs: [u32; group_size],
  low: u32,
  high: u32,
) -> (Pairs, Pairs) {
  above = gaps(unpacked(lows), unpacked([high; group_size]))
  below = gaps(unpacked([low; group_size]), unpacked(highs))
  var least = above, most = above
  for k in 0..2 * group_size { least[k] = max(max(above[k], below[k]), 0) }
  for k in 0..2 * group_size { most[k] = min(above[k], below[k]) }
  (least, most)
}

// Returns a word for each of `others`, with a bit for each of `own` that it clashes with.
inline fn clash_tile(own: Looks, others: Looks, limit: i32) -> Tile {
  claim if limit >= 0 {
    every k in 0..group_size {
      every lane in 0..group_size {
        has_bit(result[k], lane) == (squared_distance(others.look(k), own.look(lane)) < limit)
      }
    }
  }

  var found = [u32(0); group_size]
  for lane in reverse 0..group_size {
    invariant if limit >= 0 {
      every k in 0..group_size {
        every bit in 0..group_size - lane {
          has_bit(found[k], bit) == (squared_distance(others.look(k), own.look(lane + bit)) < limit)
        }
      }
    }

    excess = others.squared_distances(own.lane(lane), 0 -% limit)
    for k in 0..group_size { found[k] = with_sign(found[k], excess[k]) }
  }

  var tile = [u16(0); group_size]
  for k in 0..group_size { tile[k] = u16.wrap(found[k]) }
  tile
}

// Shifts in a bit that says whether a number is negative.
inline fn with_sign(word: u32, number: i32) -> u32 {
  claim has_bit(result, 0) == (number < 0)
  claim every k in 1..32 { has_bit(result, k) == has_bit(word, k - 1) }

  (word <<% 1) | (u32.wrap(number) >> 31)
}
