// The SIMD comparisons. Comparing one group of candidates with another gives a *tile* of 16 by 16
// answers.
import masks { Lane16, Lane32 }
import ./bits { Bits, Spot, band_groups, band_size, group_size, groups_in, has, pop_first }
import ./color { Look, Rgb, squared_distance }
import ./looks {
  Lane, Lights, Looks, Pairs, gaps, high_half, is_in_box, low_half, no_looks, squares, unpacked,
}
import ./vision { Condition }

part proofs/tiles

// A word for each candidate of one group, with a bit for each candidate of the other.
pub type Tile = [u16; group_size]

// These are for two bands. They have an item for each group of the first, which has a bit or a tile
// for each group of the second.
pub type Masks = [u32; band_groups]
pub type Tiles = [[Tile; band_groups]; band_groups]

// How a band looks under one condition.
pub type View {
  groups: [Looks; band_groups],

  // The corners of the box around each group, with a group in each lane.
  lows: [Looks; 2],
  highs: [Looks; 2],

  // The corners of the box around them all.
  low: Lane,
  high: Lane,

  group_count: ProofOnly<Int>,
}
  claim are_boxed(@groups, @lows, @highs, band_groups)
  claim every group in 0..band_groups {
    if group < @group_count { @groups[group].is_within(@low.look(), @high.look()) }
  }

inline fn corner(corners: [Looks; 2], group: Lane32) -> Lane {
  corners[group / group_size].lane(group % group_size)
}

simd fn View.new(band: [Lights], condition: Condition) -> View {
  require 0 < band.size <= band_groups
  claim result.group_count == band.size
  claim every group, lights in band { lights.appear_as(result.groups[group], condition) }

  var groups = [no_looks; band_groups], lows = [no_looks; 2], highs = [no_looks; 2]
  for group, lights in band {
    invariant are_boxed(groups, lows, highs, band_groups)
    invariant every done in 0..group { band[done].appear_as(groups[done], condition) }

    groups[group] = lights.under(condition)
    (low, high) = looks.corners(groups[group..group + 1])
    lows[group / group_size].put(group % group_size, low)
    highs[group / group_size].put(group % group_size, high)
  }

  (low, high) = looks.corners(groups[..band.size])
  View { groups, lows, highs, low, high, group_count: proof_only(band.size) }
}

// The answers for two bands. In a tile that's in neither mask, no two candidates clash.
pub type Comparison {
  pub readonly full: Masks = [0; band_groups],   // All clash.
  pub readonly mixed: Masks = [0; band_groups],  // Some do.

  // Only a mixed tile is filled in. It has a word for each candidate of the second band's group.
  pub readonly tiles: Tiles = [[[0; group_size]; band_groups]; band_groups],

  // Scratch space.
  doubts: List<Doubt> = [],
}

// A group of the first band, and those of the second whose boxes are near it under a condition.
data Doubt { condition: Size, group: u32, others: u32 }

pub fn Comparison.new() -> Comparison { Comparison {} }

// A band's view under each condition, and a bit for each group that it has.
pub type Band { pub readonly views: List<View>, pub readonly groups: u32 }
  claim every view in @views {
    every group in 0..band_groups { has_bit(@groups, group) == (group < view.group_count) }
  }

pub spec fn Band.look(self, condition: Int, group: Lane32, lane: Lane16) -> Look {
  (@views.get(condition)?.groups[group] else no_looks).look(lane)
}

pub fn Band.new(colors: [Rgb], conditions: [Condition]) -> Band {
  require 0 < colors.size <= band_size
  claim result.views.size == conditions.size
  claim every i in 0..colors.size { has_bit(result.groups, i / group_size) }
  claim every k, condition in conditions {
    every i, seen in colors {
      result.look(k, i / group_size, i % group_size) == condition.appearance(seen)
    }
  }

  lights = List.filled_by(colors.size.ceil_div(group_size), group => {
    Lights(colors[group * group_size..].first_items(group_size))
  })

  prove every i, seen in colors {
    identical(lights[i / group_size].lane(i % group_size), seen.light())
  }

  Band {
    views: conditions.map(condition => View(lights, condition)),
    groups: first_bits(lights.size),
  }
}

pub inline fn Band.lane(self, condition: Size, group: Lane32, lane: Lane16) -> Lane {
  claim result.look() == @look(condition, group, lane)

  @views[condition].groups[group].lane(lane)
}

// Returns those of a set whose squared distance from a look, under one condition, meets a limit.
pub inline fn Band.far_from(self, own: Lane, condition: Size, set: Bits, limit: i32) -> Bits {
  claim every spot: Spot {
    has(result, spot)
      == (has(set, spot)
        and squared_distance(@look(condition, spot.group, spot.lane), own.look()) >= limit)
  }

  view = @views[condition]
  var far = set, left = groups_in(set) & against_box(view, own, own, limit).near
  while left != 0 {
    invariant every spot: Spot {
      has(far, spot)
        == (has(set, spot)
          and (has_bit(left, spot.group)
            or squared_distance(view.groups[spot.group].look(spot.lane), own.look()) >= limit))
    }

    group = pop_first(edit left)
    found = view.groups[group].squared_distances(own)
    far[group] &= ~masks.bitmask_x16(k => found[k] < limit)
  }

  far
}

fn first_bits(count: Size) -> u32 {
  require count <= band_groups
  claim every k in 0..band_groups { has_bit(result, k) == (k < count) }

  u32((u64(1) << count) - 1)
}

// A candidate of the first band and one of the second, each by its group and its lane.
pub data Cell { group: Lane32, lane: Lane16, other: Lane32, other_lane: Lane16 }

// Whether both bands have the cell's groups, and a condition brings its two candidates too close.
pub spec fn is_near(first: Band, second: Band, limit: Int, cell: Cell, condition: Int) -> Bool {
  has_bit(first.groups, cell.group)
    and has_bit(second.groups, cell.other)
    and squared_distance(
      second.look(condition, cell.other, cell.other_lane),
      first.look(condition, cell.group, cell.lane),
    ) < limit
}

pub spec fn is_ever_near(first: Band, second: Band, limit: Int, cell: Cell) -> Bool {
  any condition in 0..first.views.size { is_near(first, second, limit, cell, condition) }
}

pub spec fn in_masks(rows: Masks, cell: Cell) -> Bool { has_bit(rows[cell.group], cell.other) }

pub spec fn in_tiles(tiles: Tiles, cell: Cell) -> Bool {
  has_bit(tiles[cell.group][cell.other][cell.other_lane], cell.lane)
}

// Whether the comparison says that a cell's candidates clash.
pub spec fn Comparison.says(self, cell: Cell) -> Bool {
  if in_masks(@mixed, cell) { in_tiles(@tiles, cell) } else { in_masks(@full, cell) }
}

// Compares every candidate of one band with every candidate of another, under all conditions. Two
// clash if the square of their distance is ever below `limit`. Their groups' boxes are compared
// first, which settles a tile if they're wholly near or wholly far.
pub simd fn Comparison.compare(edit self, first: Band, second: Band, limit: i32) {
  proved require limit >= 0, second.views.size == first.views.size
  claim every cell: Cell { @says(cell) == is_ever_near(first, second, limit, cell) }

  full = compare_boxes(first, second, limit, edit @doubts)
  open = fill_tiles(first, second, limit, @doubts, full, edit @tiles)

  // A box is loose, so an open tile may turn out to be full or empty after all.
  for group in 0..band_groups {
    invariant every cell: Cell {
      if cell.group < group { @says(cell) == is_ever_near(first, second, limit, cell) }
    }

    (some_clash, all_clash) = classify(@tiles[group], open[group])
    @full[group] = full[group] | all_clash
    @mixed[group] = some_clash & ~all_clash
  }
}

// Returns the tiles that a condition puts wholly near, and lists those that one puts near at all.
inline fn compare_boxes(first: Band, second: Band, limit: i32, edit doubts: List<Doubt>) -> Masks {
  proved require second.views.size == first.views.size
  claim every cell: Cell {
    if in_masks(result, cell) { is_ever_near(first, second, limit, cell) }
  }

  claim are_possible(doubts, first, second)
  claim every cell: Cell {
    every condition in 0..first.views.size {
      if is_near(first, second, limit, cell, condition) { is_doubted(doubts, cell, condition) }
    }
  }

  var full = [u32(0); band_groups]
  doubts.clear()
  for condition in 0..first.views.size {
    invariant are_possible(doubts, first, second)
    invariant every cell: Cell {
      every done in 0..condition {
        if is_near(first, second, limit, cell, done) { is_doubted(doubts, cell, done) }
      }
    }

    var groups = groups_near(first, second, limit, condition)
    while groups != 0 {
      invariant every k in 0..band_groups {
        if has_bit(groups, k) { has_bit(first.groups, k) }
      }

      invariant every cell: Cell {
        every done in 0..condition {
          if is_near(first, second, limit, cell, done) { is_doubted(doubts, cell, done) }
        }
      }

      invariant every cell: Cell {
        if is_near(first, second, limit, cell, condition) {
          has_bit(groups, cell.group) or is_doubted(doubts, cell, condition)
        }
      }

      group = pop_first(edit groups)
      found = against_group(first, second, limit, condition, group)
      full[group] |= found.inside
      doubts.push(Doubt { condition, group: u32(group), others: found.near })
    }
  }

  full
}

// Returns the first band's groups that a condition may put near the second band.
inline fn groups_near(first: Band, second: Band, limit: i32, condition: Size) -> u32 {
  claim every k in 0..band_groups {
    if has_bit(result, k) { has_bit(first.groups, k) }
  }

  claim every cell: Cell {
    if is_near(first, second, limit, cell, condition) { has_bit(result, cell.group) }
  }

  other = second.views[condition]
  found = against_box(first.views[condition], other.low, other.high, limit)
  prove every cell: Cell {
    if has_bit(second.groups, cell.other) {
      is_in_box(
        second.look(condition, cell.other, cell.other_lane),
        other.low.look(),
        other.high.look(),
      )
    }
  }

  found.near & first.groups
}

// Compares the box around one of the first band's groups with those of the second band.
inline fn against_group(
  first: Band,
  second: Band,
  limit: i32,
  condition: Size,
  group: Lane32,
) -> Nearness {
  proved require has_bit(first.groups, group)
  claim every k in 0..band_groups {
    if has_bit(result.near, k) { has_bit(second.groups, k) }
  }

  claim every cell: Cell {
    if cell.group == group {
      result.allows(cell.other, is_near(first, second, limit, cell, condition))
    }
  }

  own = first.views[condition]
  (low, high) = (corner(own.lows, group), corner(own.highs, group))
  found = against_box(second.views[condition], low, high, limit)
  prove every cell: Cell {
    if cell.group == group {
      is_in_box(first.look(condition, cell.group, cell.lane), low.look(), high.look())
    }
  }

  Nearness { near: found.near & second.groups, inside: found.inside & second.groups }
}

// Each tile that isn't full gathers the clashes under each condition that's in doubt. Until it's
// opened, it holds the last comparison's answers, which aren't kept. Returns those that were
// opened.
inline fn fill_tiles(
  first: Band,
  second: Band,
  limit: i32,
  doubts: [Doubt],
  full: Masks,
  edit tiles: Tiles,
) -> Masks {
  proved require limit >= 0, are_possible(doubts, first, second)
  claim every cell: Cell { not (in_masks(result, cell) and in_masks(full, cell)) }
  claim every cell: Cell {
    in_masks(full, cell)
      or (in_masks(result, cell) and in_tiles(tiles, cell))
        == is_found(doubts, first, second, limit, cell)
  }

  var open = [u32(0); band_groups]
  for doubt in doubts {
    group = Int(doubt.group) % band_groups
    own = first.views[doubt.condition].groups[group]
    others = second.views[doubt.condition].groups
    wanted = doubt.others & ~full[group]
    spec (earlier_tiles, earlier_open) = (tiles, open)
    gather(own, others, limit, wanted, open[group], edit tiles[group])
    open[group] |= wanted
    prove every cell: Cell {
      in_masks(full, cell)
        or (in_masks(open, cell) and in_tiles(tiles, cell))
          == ((in_masks(earlier_open, cell) and in_tiles(earlier_tiles, cell))
            or (doubt.covers(cell) and is_near(first, second, limit, cell, doubt.condition)))
    }
  }

  open
}

// Compares a group with the wanted ones of another band, and adds to the tiles that are open.
inline fn gather(
  own: Looks,
  others: [Looks; band_groups],
  limit: i32,
  wanted: u32,
  open: u32,
  edit tiles: [Tile; band_groups],
) {
  proved require limit >= 0
  claim every other in 0..band_groups {
    if has_bit(wanted, other) {
      is_gathered(tiles[other], (old tiles)[other], has_bit(open, other), own, others[other], limit)
    } else {
      tiles[other] == (old tiles)[other]
    }
  }

  var left = wanted
  while left != 0 {
    invariant every k in 0..band_groups {
      if has_bit(left, k) { has_bit(wanted, k) }
    }

    invariant every k in 0..band_groups {
      if has_bit(wanted, k) and not has_bit(left, k) {
        is_gathered(tiles[k], (old tiles)[k], has_bit(open, k), own, others[k], limit)
      } else {
        tiles[k] == (old tiles)[k]
      }
    }

    other = pop_first(edit left)
    add_to(edit tiles[other], clash_tile(own, others[other], limit), open, other)
  }
}

inline fn add_to(edit tile: Tile, found: Tile, open: u32, other: Lane32) {
  claim every k in 0..group_size {
    tile[k] == if has_bit(open, other) { (old tile)[k] | found[k] } else { found[k] }
  }

  kept = u16(0) -% u16.wrap((open >> other) & 1)
  for k in 0..group_size { tile[k] = (tile[k] & kept) | found[k] }
}

// Returns a bit for each open tile in which some clash, and for each in which all do.
inline fn classify(tiles: [Tile; band_groups], open: u32) -> (u32, u32) {
  claim every k in 0..band_groups {
    has_bit(result.0, k) == (has_bit(open, k) and not is_all(tiles[k], 0))
  }

  claim every k in 0..band_groups {
    has_bit(result.1, k) == (has_bit(open, k) and is_all(tiles[k], 0xffff))
  }

  var left = open, some_clash = u32(0), all_clash = u32(0)
  while left != 0 {
    invariant every k in 0..band_groups {
      if has_bit(left, k) { has_bit(open, k) }
    }

    invariant every k in 0..band_groups {
      has_bit(some_clash, k)
        == (has_bit(open, k) and not has_bit(left, k) and not is_all(tiles[k], 0))
    }

    invariant every k in 0..band_groups {
      has_bit(all_clash, k)
        == (has_bit(open, k) and not has_bit(left, k) and is_all(tiles[k], 0xffff))
    }

    other = pop_first(edit left)
    some_clash |= u32(not has_only(tiles[other], 0)) << other
    all_clash |= u32(has_only(tiles[other], 0xffff)) << other
  }

  (some_clash, all_clash)
}

inline fn has_only(tile: Tile, word: u16) -> Bool {
  claim result == is_all(tile, word)

  masks.bitmask_x16(k => tile[k] != word) == 0
}

// A bit for each group that may have a look near one in a box, and for each that has no other kind.
data Nearness { near: u32, inside: u32 }

inline fn against_box(view: View, low: Lane, high: Lane, limit: i32) -> Nearness {
  // The boxes never settle a pair wrongly.
  claim every group in 0..band_groups {
    every lane in 0..group_size {
      every look: Look {
        if is_in_box(look, low.look(), high.look()) {
          result.allows(group, squared_distance(view.groups[group].look(lane), look) < limit)
        }
      }
    }
  } by {
    boxes_bound_distance(
      view.groups[group].look(lane),
      corner(view.lows, group).look(),
      corner(view.highs, group).look(),
      look,
      low.look(),
      high.look(),
    )
  }

  (first_near, first_inside) = against_half(view.lows[0], view.highs[0], low, high, limit)
  (second_near, second_inside) = against_half(view.lows[1], view.highs[1], low, high, limit)
  Nearness { near: joined(first_near, second_near), inside: joined(first_inside, second_inside) }
}

inline fn joined(low: u16, high: u16) -> u32 {
  claim every k in 0..32 {
    has_bit(result, k) == if k < 16 { has_bit(low, k) } else { has_bit(high, k - 16) }
  }

  u32(low) | (u32(high) << 16)
}

inline fn against_half(lows: Looks, highs: Looks, low: Lane, high: Lane, limit: i32) -> (u16, u16) {
  claim every k in 0..group_size {
    has_bit(result.0, k)
      == (least_square(lows.look(k), highs.look(k), low.look(), high.look()) < limit)
  }

  claim every k in 0..group_size {
    has_bit(result.1, k)
      == (most_square(lows.look(k), highs.look(k), low.look(), high.look()) < limit)
  }

  (first_least, first_most) =
    spans(lows.lightness_and_a, highs.lightness_and_a, low.lightness_and_a, high.lightness_and_a)
  (second_least, second_most) = spans(lows.b, highs.b, low.b, high.b)
  (
    masks.bitmask_x16(k => squares(first_least, k) +% squares(second_least, k) < limit),
    masks.bitmask_x16(k => squares(first_most, k) +% squares(second_most, k) < limit),
  )
}

// The least and the most that a coordinate in each lane's box can differ from one in another box.
// The most is negated, which its square hides.
inline fn spans(
  lows: [u32; group_size],
  highs: [u32; group_size],
  low: u32,
  high: u32,
) -> (Pairs, Pairs) {
  above = gaps(unpacked(lows), unpacked([high; group_size]))
  below = gaps(unpacked([low; group_size]), unpacked(highs))
  var least = above, most = above
  for k in 0..2 * group_size { least[k] = max(max(above[k], below[k]), 0) }
  for k in 0..2 * group_size { most[k] = min(above[k], below[k]) }
  (least, most)
}

// Returns a word for each of `others`, with a bit for each of `own` that it clashes with.
inline fn clash_tile(own: Looks, others: Looks, limit: i32) -> Tile {
  claim if limit >= 0 {
    every k in 0..group_size {
      every lane in 0..group_size {
        has_bit(result[k], lane) == (squared_distance(others.look(k), own.look(lane)) < limit)
      }
    }
  }

  var found = [u32(0); group_size]
  for lane in reverse 0..group_size {
    invariant if limit >= 0 {
      every k in 0..group_size {
        every bit in 0..group_size - lane {
          has_bit(found[k], bit) == (squared_distance(others.look(k), own.look(lane + bit)) < limit)
        }
      }
    }

    excess = others.squared_distances(own.lane(lane), 0 -% limit)
    for k in 0..group_size { found[k] = with_sign(found[k], excess[k]) }
  }

  var tile = [u16(0); group_size]
  for k in 0..group_size { tile[k] = u16.wrap(found[k]) }
  tile
}

// Shifts in a bit that says whether a number is negative.
inline fn with_sign(word: u32, number: i32) -> u32 {
  claim has_bit(result, 0) == (number < 0)
  claim every k in 1..32 { has_bit(result, k) == has_bit(word, k - 1) }

  (word <<% 1) | (u32.wrap(number) >> 31)
}
