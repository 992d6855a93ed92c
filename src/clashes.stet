// Compares every candidate color with every other under all conditions, and keeps the answers. Two
// candidates *clash* if any condition brings them closer than the threshold.
//
// If candidates that look alike are together, then in most tiles either all of them clash or none
// do. Only the other tiles take a bit for each answer.
import masks { Lane16, Lane32 }
import parallel
import ./bits {
  Bits, Groups, band_groups, band_of, band_size, group_of, group_size, lane_of, no_bits, pop_first,
  rank,
}
import ./color { Look, Rgb, beyond_all_looks, squared_distance }
import ./design { Threshold }
import ./tiles {
  Band, Cell, Comparison, Masks, Tile, Tiles, in_masks, in_tiles, is_ever_near, is_near,
}
import ./transpose { Rows }
import ./verdict { clash, meets }
import ./vision { Condition }

part proofs/clashes

// A candidate's position in the list that the table was built from.
pub type Candidate = u32

// There's a panel for each two bands, in each order.
pub type Clashes { pub readonly band_count: Size, panels: List<Panel> }
  // It says the same of two candidates in either order.
  claim are_mutual(@panels, @band_count)

pub proof fn is_mutual(table: Clashes, first: Candidate, second: Candidate) {
  claim table.says(first, second) == table.says(second, first)

  spec (i, j, count) = (band_of(first), band_of(second), table.band_count)
  if i < count and j < count {
    spec (forward, backward) =
      (panel_at(table.panels, count, i, j), panel_at(table.panels, count, j, i))
    prove is_mirror(forward, backward)
    prove forward.says(cell_of(first, second)) == backward.says(cell_of(second, first))
  }
}

// The answers for the candidates of one band, against those of another. It has a strip for each
// group of the first, or no strips if nothing clashes.
type Panel { strips: List<Strip> = [], words: List<u16> = [] }

// A bit for each of a group's tiles in which all clash, and for each in which some do. From `start`
// on, each of its candidates in turn has a word for each mixed tile.
data Strip { full: u32, mixed: u32, start: u32 }

// A bit for each of the `other` group's candidates that clashes with the one in this group and
// lane.
spec fn Panel.word(self, group: Lane32, lane: Lane16, other: Lane32) -> u16 {
  strip = @strips.get(group) else return 0
  if has_bit(strip.mixed, other) {
    @words.get(strip.start + lane * strip.mixed.count_ones() + rank(strip.mixed, other)) else 0
  } else if has_bit(strip.full, other) {
    0xffff
  } else {
    0
  }
}

spec fn Panel.says(self, cell: Cell) -> Bool {
  has_bit(@word(cell.group, cell.lane, cell.other), cell.other_lane)
}

// A bit for each candidate in a group of a band that clashes with this one.
pub spec fn Clashes.word(self, candidate: Candidate, band: Int, group: Lane32) -> u16 {
  if not (0 <= band < @band_count) { return 0 }
  panel = @panels.get(band_of(candidate) * @band_count + band) else return 0
  panel.word(group_of(candidate), lane_of(candidate), group)
}

// Whether the table says that two candidates clash.
pub spec fn Clashes.says(self, first: Candidate, second: Candidate) -> Bool {
  has_bit(@word(first, band_of(second), group_of(second)), lane_of(second))
}

pub fn Clashes.new(candidates: [Rgb], conditions: [Condition], threshold: Threshold) -> Clashes {
  claim result.band_count == candidates.size.ceil_div(band_size)

  // The table has the verdict on every two candidates.
  claim every first: Candidate {
    every second: Candidate {
      if first < candidates.size and second < candidates.size {
        result.says(first, second)
          == clash(conditions, threshold, candidates[first], candidates[second])
      }
    }
  }

  bands = bands_of(candidates, conditions)
  limit = i32(min(threshold.units, beyond_all_looks).pow(2))
  prove every first: Candidate {
    every second: Candidate {
      if first < candidates.size and second < candidates.size {
        is_ever_near(bands[band_of(first)], bands[band_of(second)], limit, cell_of(first, second))
          == clash(conditions, threshold, candidates[first], candidates[second])
      }
    }
  } by {
    near_is_clash(
      bands[band_of(first)],
      bands[band_of(second)],
      first,
      second,
      candidates,
      conditions,
      threshold,
    )
  }

  Clashes { band_count: bands.size, panels: compare_all(bands, limit) }
}

pub fn bands_of(candidates: [Rgb], conditions: [Condition]) -> List<Band> {
  claim result.size == candidates.size.ceil_div(band_size)
  claim every band in result { band.views.size == conditions.size }
  claim every at: Candidate {
    if at < candidates.size { holds(result[band_of(at)], at, candidates[at], conditions) }
  }

  parallel.filled_by(
    candidates.size.ceil_div(band_size),
    band => band_at(candidates, band, conditions),
  )
}

fn band_at(candidates: [Rgb], band: Size, conditions: [Condition]) -> Band {
  claim result.views.size == conditions.size
  claim every at: Candidate {
    if at < candidates.size and band_of(at) == band {
      holds(result, at, candidates[at], conditions)
    }
  }

  colors = candidates[band * band_size..].first_items(band_size)
  found = Band(colors, conditions)

  found
}

// Returns a panel for each two bands. To clash is mutual, so they're compared once, and give both
// of their panels.
fn compare_all(bands: [Band], limit: i32) -> List<Panel> {
  proved require limit >= 0, are_alike(bands)
  claim are_mutual(result, bands.size)
  claim every i, first in bands {
    every j, second in bands { result[i * bands.size + j].compares(first, second, limit) }
  }

  var found =
    parallel.filled_by(bands.size, first => compare_with(bands[first], bands[first..], limit))
  spec all = found
  var panels = List<Panel>()
  panels.reserve(bands.size * bands.size)
  for first in 0..bands.size {
    invariant panels.size == first * bands.size

    for second in 0..bands.size {
      invariant every i, row in found {
        every k, both in row {
          (i < first or (i == first and i + k < second) or both.0 == all[i][k].0)
            and (i + k < first or (i + k == first and i < second) or both.1 == all[i][k].1)
        }
      }

      invariant every i in 0..first {
        every j in 0..bands.size {
          panels[i * bands.size + j].compares(bands[i], bands[j], limit)
        }
      }

      invariant every j in 0..second {
        panels[first * bands.size + j].compares(bands[first], bands[j], limit)
      }

      if second < first {
        panels.push(replace(edit found[second][first - second].1, Panel {}))
      } else {
        panels.push(replace(edit found[first][second - first].0, Panel {}))
      }
    }
  }

  prove every i in 0..bands.size {
    every j in 0..bands.size {
      is_mirror(panels[i * bands.size + j], panels[j * bands.size + i])
    }
  } by {
    comparisons_mirror(
      panels[i * bands.size + j],
      panels[j * bands.size + i],
      bands[i],
      bands[j],
      limit,
    )
  }

  panels
}

// Returns a band's panel against each of some others, and each one's against it.
fn compare_with(own: Band, others: [Band], limit: i32) -> List<(Panel, Panel)> {
  proved require limit >= 0, every other in others { other.views.size == own.views.size }
  claim result.size == others.size
  claim every i, other in others {
    result[i].0.compares(own, other, limit) and result[i].1.compares(other, own, limit)
  }

  var comparison = Comparison(), found = List<(Panel, Panel)>()
  for other in others {
    comparison.compare(own, other, limit)
    prove every cell: Cell {
      is_ever_near(other, own, limit, cell) == is_ever_near(own, other, limit, mirrored(cell))
    }

    found.push(panels_of(comparison))
  }

  found
}

// Returns the first band's panel against the second, and the second's against the first.
simd fn panels_of(comparison: Comparison) -> (Panel, Panel) {
  claim every cell: Cell { result.0.says(cell) == comparison.says(cell) }
  claim every cell: Cell { result.1.says(cell) == comparison.says(mirrored(cell)) }

  if masks.bitmask_x32(k => comparison.full[k] | comparison.mixed[k] != 0) == 0 {
    return (Panel {}, Panel {})
  }

  forward = panel_of(comparison.full, comparison.mixed, comparison.tiles, true)
  (forward, panel_of(flipped(comparison.full), flipped(comparison.mixed), comparison.tiles, false))
}

inline fn flipped(rows: Masks) -> Masks {
  claim every column in 0..band_groups {
    every row in 0..band_groups { has_bit(result[column], row) == has_bit(rows[row], column) }
  }

  var columns = rows
  for column in 0..band_groups {
    bit = u32(1) << column
    columns[column] = masks.bitmask_x32(row => rows[row] & bit != 0)
  }

  columns
}

inline fn panel_of(full: Masks, mixed: Masks, tiles: Tiles, is_first: Bool) -> Panel {
  claim every cell: Cell {
    result.says(cell)
      == if in_masks(mixed, cell) { tiles_say(tiles, is_first, cell) } else { in_masks(full, cell) }
  }

  (strips, size) = strips_of(full, mixed)

  // The spare words let a whole vector be written or read at any row.
  var words = List.filled(size + band_groups, u16(0))
  var packed = [[u16(0); group_size]; band_groups]
  var owns = masks.bitmask_x32(own => mixed[own] != 0)
  spec var from = 0
  while owns != 0 {
    invariant every k in 0..band_groups { has_bit(owns, k) == (k >= from and mixed[k] != 0) }
    invariant every cell: Cell {
      if cell.group < from and in_masks(mixed, cell) {
        is_stored(words, strips[cell.group], cell) == tiles_say(tiles, is_first, cell)
      }
    }

    own = pop_first(edit owns)
    rows = rows_of(mixed[own], tiles, own, is_first, edit packed)
    prove every cell: Cell {
      if cell.group < own and in_masks(mixed, cell) {
        strips[cell.group].place_of(cell) < strips[own].start
      }
    } by {
      is_in_strip(strips[cell.group], cell)
    }

    prove every cell: Cell {
      if cell.group == own and in_masks(mixed, cell) {
        rank(mixed[own], cell.other) < mixed[own].count_ones()
      }
    } by {
      is_in_strip(strips[own], cell)
    }

    write_rows(edit words, strips[own].start, mixed[own].count_ones(), rows)
    spec from = own + 1
  }

  Panel { strips, words }
}

// Returns the strips, laid end to end, and how many words they take.
inline fn strips_of(full: Masks, mixed: Masks) -> (List<Strip>, Size) {
  claim result.0.size == band_groups
  claim every own, strip in result.0 {
    strip.full == full[own]
      and strip.mixed == mixed[own]
      and every earlier in 0..own { result.0[earlier].end() <= strip.start }
  }

  var strips = List.filled(band_groups, Strip { full: 0, mixed: 0, start: 0 }), size: Size = 0
  for own in 0..band_groups {
    invariant every done in 0..own {
      strips[done].full == full[done]
        and strips[done].mixed == mixed[done]
        and strips[done].end() <= size
        and every earlier in 0..done { strips[earlier].end() <= strips[done].start }
    }

    strips[own] = Strip { full: full[own], mixed: mixed[own], start: u32(size) }
    size += group_size * mixed[own].count_ones()
  }

  (strips, size)
}

// Returns a row for each candidate of a group, with a word for each mixed tile.
inline fn rows_of(
  mixed: u32,
  tiles: Tiles,
  own: Lane32,
  is_first: Bool,
  edit packed: [Tile; band_groups],
) -> Rows {
  claim every cell: Cell {
    if cell.group == own and has_bit(mixed, cell.other) {
      has_bit(result[cell.lane][rank(mixed, cell.other)], cell.other_lane)
        == tiles_say(tiles, is_first, cell)
    }
  }

  pack(mixed, tiles, own, is_first, edit packed)
  rows = transpose.rows_of(packed)

  if not is_first { return rows }
  swapped = transpose.each_tile(rows)
  prove every cell: Cell {
    has_bit(swapped[cell.lane][rank(mixed, cell.other)], cell.other_lane)
      == has_bit(rows[cell.other_lane][rank(mixed, cell.other)], cell.lane)
  } by {
    prove transpose.is_swapped(swapped, rows, rank(mixed, cell.other))
  }

  swapped
}

inline fn tile_at(tiles: Tiles, own: Lane32, other: Lane32, is_first: Bool) -> Tile {
  if is_first { tiles[own][other] } else { tiles[other][own] }
}

// Puts a group's mixed tiles side by side.
inline fn pack(
  mixed: u32,
  tiles: Tiles,
  own: Lane32,
  is_first: Bool,
  edit packed: [Tile; band_groups],
) {
  claim every other in 0..band_groups {
    if has_bit(mixed, other) {
      packed[rank(mixed, other)] == tile_at(tiles, own, other, is_first)
    }
  }

  var left = mixed
  for i in 0..mixed.count_ones() {
    invariant left.count_ones() == mixed.count_ones() - i
    invariant every other in 0..band_groups {
      if has_bit(left, other) {
        has_bit(mixed, other) and rank(mixed, other) == i + rank(left, other)
      }
    }

    invariant every other in 0..band_groups {
      if has_bit(mixed, other) and not has_bit(left, other) {
        rank(mixed, other) < i
          and packed[rank(mixed, other)] == tile_at(tiles, own, other, is_first)
      }
    }

    spec before = left
    other = pop_first(edit left)
    prove rank(before, other) == 0
    prove every later in other + 1..band_groups {
      rank(left, later) == rank(before, later) - 1
    } by {
      rank_falls(before, later)
    }

    packed[i] = tile_at(tiles, own, other, is_first)
  }
}

// Writes the first `width` words of each row. Each overwrites what the last one wrote past its end.
inline fn write_rows(edit words: [u16], start: Size, width: Size, rows: Rows) {
  require width <= band_groups
  claim every at in 0..start { words.get(at) == (old words).get(at) }
  claim every lane in 0..group_size {
    every k in 0..width { words.get(start + lane * width + k) == rows[lane][k] }
  }

  for lane in 0..group_size {
    edit row = words[start + lane * width..][..band_groups]
    for k in 0..band_groups { row[k] = rows[lane][k] }
  }
}

inline fn Clashes.panels_for(self, candidate: Candidate) -> [Panel] {
  @panels[band_of(candidate) * @band_count..][..@band_count]
}

pub fn Clashes.has(self, first: Candidate, second: Candidate) -> Bool {
  claim result == @says(first, second)

  panel = @panels_for(first)[band_of(second)]
  if panel.strips.is_empty() { return false }
  strip = panel.strips[group_of(first)]
  tile = u32(1) << group_of(second)
  if strip.mixed & tile == 0 { return strip.full & tile != 0 }
  word = panel.words[strip.row_start(first) + rank(strip.mixed, group_of(second))]
  (word >> lane_of(second)) & 1 == 1
}

// Returns a bit for each candidate of a band that clashes with this one.
pub inline fn Clashes.against(self, candidate: Candidate, band: Size) -> Bits {
  claim every k in 0..band_groups { result[k] == @word(candidate, band, k) }

  panel = @panels_for(candidate)[band]
  if panel.strips.is_empty() { no_bits } else { panel.row_of(candidate) }
}

// Returns those of a set that don't clash with the candidate.
pub inline fn Clashes.free_of(self, candidate: Candidate, band: Size, set: Bits) -> Bits {
  claim every k in 0..band_groups { result[k] == set[k] & ~@word(candidate, band, k) }

  panel = @panels_for(candidate)[band]
  if panel.strips.is_empty() { return set }
  strip = panel.strips[group_of(candidate)]
  is_settled = strip.mixed & bits.groups_in(set) == 0
  bits.without(
    set,
    if is_settled { bits.whole_groups(strip.full) } else { panel.row_of(candidate) },
  )
}

// Whether a set has the candidate's clashes in the groups that are wanted.
pub spec fn Clashes.has_wanted(self, candidate: Candidate, wanted: Groups, set: Bits) -> Bool {
  every k in 0..band_groups {
    if has_bit(wanted.groups, k) { set[k] == @word(candidate, wanted.band, k) }
  }
}

// These two do what `against` does for some groups of several bands, and what they give for other
// groups means nothing. The table is seldom in a cache, so the first only asks for the memory that
// the second will read. It lists the bands that are left to do in `pending`, and returns how many
// there are.
pub inline fn Clashes.start_row(
  self,
  candidate: Candidate,
  wanted: [Groups],
  edit row: [Bits],
  edit pending: [u32],
) -> Size {
  require row.size == wanted.size
  claim result <= pending.size
  claim every i, part in wanted {
    @has_wanted(candidate, part, row[i]) or any left in pending[..result] { left == i }
  }

  panels = @panels_for(candidate)
  var with_strips: Size = 0, with_words: Size = 0
  for i, part in wanted {
    invariant with_strips <= i and with_strips <= pending.size
    invariant every done in 0..i {
      row[done] == no_bits
        and (@has_wanted(candidate, wanted[done], no_bits)
          or any at in 0..with_strips { pending[at] == done })
    }

    strips = panels[part.band].strips
    strips.prefetch(group_of(candidate))
    row[i] = no_bits
    pending[with_strips] = u32(i)
    with_strips += Int(not strips.is_empty())
  }

  for at in 0..with_strips {
    invariant with_words <= at
    invariant every i, part in wanted {
      @has_wanted(candidate, part, row[i])
        or (any k in 0..with_words { pending[k] == i })
        or any k in at..with_strips { pending[k] == i }
    }

    i = pending[at]
    strip = panels[wanted[i].band].strips[group_of(candidate)]
    row[i] = bits.whole_groups(strip.full)
    pending[with_words] = i
    with_words += Int(strip.mixed & wanted[i].groups != 0)
  }

  for i in pending[..with_words] {
    panel = panels[wanted[i].band]
    start = panel.strips[group_of(candidate)].row_start(candidate)
    panel.words.prefetch(start)
    panel.words.prefetch(start + band_groups - 1)
  }

  with_words
}

pub inline fn Clashes.finish_row(
  self,
  candidate: Candidate,
  wanted: [Groups],
  edit row: [Bits],
  pending: [u32],
) {
  require row.size >= wanted.size
  claim every i, part in wanted {
    if @has_wanted(candidate, part, (old row)[i]) or any left in pending { left == i } {
      @has_wanted(candidate, part, row[i])
    }
  }

  panels = @panels_for(candidate)
  for i in pending { row[i] = panels[wanted[i].band].row_of(candidate) }
}

inline fn Panel.row_of(self, candidate: Candidate) -> Bits {
  claim every k in 0..band_groups {
    result[k] == @word(group_of(candidate), lane_of(candidate), k)
  }

  strip = @strips[group_of(candidate)]
  row = @words[strip.row_start(candidate)..][..band_groups]
  var stored = no_bits, positions = no_bits, found = no_bits
  for k in 0..band_groups { stored[k] = row[k] }
  for k in 0..band_groups { positions[k] = u16.wrap(rank(strip.mixed, k)) }
  for k in 0..band_groups { found[k] = stored[Int(positions[k] & 31)] }
  for k in 0..band_groups {
    uniform: u16 = if (strip.full >> k) & 1 == 1 { 0xffff } else { 0 }
    found[k] = if (strip.mixed >> k) & 1 == 1 { found[k] } else { uniform }
  }

  found
}

inline fn Strip.row_start(self, candidate: Candidate) -> Size {
  Int(@start) + lane_of(candidate) * @mixed.count_ones()
}
