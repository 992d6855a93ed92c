// Compares every candidate color with every other under all conditions, and keeps the answers. Two
// candidates *clash* if any condition brings them closer than the threshold.
//
// If candidates that look alike are together, then in most tiles either all of them clash or none
// do. Only the other tiles take a bit for each answer.
import masks
import parallel
import ./bits {
  Bits, Groups, band_groups, band_of, band_size, group_of, group_size, lane_of, no_bits,
}
import ./color { Rgb, beyond_all_looks }
import ./design { Threshold }
import ./tiles { Band, Comparison, Tile }
import ./transpose
import ./vision { Condition }

// A candidate's position in the list that the table was built from.
pub type Candidate = u32

// There's a panel for each two bands, in each order.
pub type Clashes { pub readonly band_count: Size, panels: List<Panel> }

// The answers for the candidates of one band, against those of another. It has a strip for each
// group of the first, or no strips if nothing clashes.
type Panel { strips: List<Strip> = [], words: List<u16> = [] }

// A bit for each of a group's tiles in which all clash, and for each in which some do. From `start`
// on, each of its candidates in turn has a word for each mixed tile.
data Strip { full: u32, mixed: u32, start: u32 }

pub fn Clashes.new(candidates: [Rgb], conditions: [Condition], threshold: Threshold) -> Clashes {
  band_count = candidates.size.ceil_div(band_size)
  bands = parallel.filled_by(band_count, band => {
    Band(candidates[band * band_size..].first_items(band_size), conditions)
  })

  // To clash is mutual, so each two bands are compared once, and give both of their panels.
  limit = i32(min(threshold.units, beyond_all_looks).pow(2))
  found = parallel.filled_by(band_count, first => {
    var comparison = Comparison()
    bands[first..].map(second => {
      comparison.compare(bands[first], second, limit)
      panels_of(comparison)
    })
  })

  var panels = List.filled(band_count * band_count, Panel {})
  for first, row in take found {
    for offset, (forward, backward) in take row {
      panels[first * band_count + first + offset] = forward
      panels[(first + offset) * band_count + first] = backward
    }
  }

  Clashes { band_count, panels }
}

// Returns the first band's panel against the second, and the second's against the first.
simd fn panels_of(comparison: Comparison) -> (Panel, Panel) {
  if masks.bitmask_x32(k => comparison.full[k] | comparison.mixed[k] != 0) == 0 {
    return (Panel {}, Panel {})
  }

  forward =
    panel_of(comparison.full, comparison.mixed, true, (own, other) => comparison.tiles[own][other])
  (full, mixed) = (flipped(comparison.full), flipped(comparison.mixed))
  (forward, panel_of(full, mixed, false, (own, other) => comparison.tiles[other][own]))
}

inline fn flipped(rows: [u32; band_groups]) -> [u32; band_groups] {
  var columns = rows
  for column in 0..band_groups {
    bit = u32(1) << column
    columns[column] = masks.bitmask_x32(row => rows[row] & bit != 0)
  }

  columns
}

// If `is_crosswise`, the tiles have a bit for each of this band's candidates, and not a word.
inline fn panel_of(
  full: [u32; band_groups],
  mixed: [u32; band_groups],
  is_crosswise: Bool,
  tile_at: fn(masks.Lane32, masks.Lane32) -> Tile,
) -> Panel {
  var size = 0
  strips = List.filled_by(band_groups, own => {
    start = u32(size)
    size += group_size * mixed[own].count_ones()
    Strip { full: full[own], mixed: mixed[own], start }
  })

  // The spare words let a whole vector be written or read at any row.
  var words = List.filled(size + band_groups, u16(0))
  var packed = [[u16(0); group_size]; band_groups]
  var owns = masks.bitmask_x32(own => mixed[own] != 0)
  while owns != 0 {
    own = owns.trailing_zeros() % band_groups
    owns &= owns - 1
    var left = mixed[own]
    width = left.count_ones()
    for i in 0..width {
      packed[i] = tile_at(own, left.trailing_zeros() % band_groups)
      left &= left - 1
    }

    var rows = transpose.rows_of(packed)
    if is_crosswise { rows = transpose.each_tile(rows) }

    // Each row overwrites what the last one wrote past its end.
    edit strip = words[strips[own].start..][..(group_size - 1) * width + band_groups]
    for lane in 0..group_size {
      edit row = strip[lane * width..][..band_groups]
      for k in 0..band_groups { row[k] = rows[lane][k] }
    }
  }

  Panel { strips, words }
}

pub fn Clashes.has(self, first: Candidate, second: Candidate) -> Bool {
  panel = @panels[band_of(first) * @band_count + band_of(second)]
  if panel.strips.is_empty() { return false }
  strip = panel.strips[group_of(first)]
  tile = u32(1) << group_of(second)
  if strip.mixed & tile == 0 { return strip.full & tile != 0 }
  word = panel.words[strip.row_start(first) + (strip.mixed & (tile - 1)).count_ones()]
  (word >> lane_of(second)) & 1 == 1
}

// Returns a bit for each candidate of a band that clashes with this one.
pub inline fn Clashes.against(self, candidate: Candidate, band: Size) -> Bits {
  panel = @panels[band_of(candidate) * @band_count + band]
  if panel.strips.is_empty() { no_bits } else { panel.row_of(candidate) }
}

// Returns those of a set that don't clash with the candidate.
pub inline fn Clashes.free_of(self, candidate: Candidate, band: Size, set: Bits) -> Bits {
  panel = @panels[band_of(candidate) * @band_count + band]
  if panel.strips.is_empty() { return set }
  strip = panel.strips[group_of(candidate)]
  is_settled = strip.mixed & bits.groups_in(set) == 0
  bits.without(
    set,
    if is_settled { bits.whole_groups(strip.full) } else { panel.row_of(candidate) },
  )
}

// These two do what `against` does for some groups of several bands, and what they give for other
// groups means nothing. The table is seldom in a cache, so the first only asks for the memory that
// the second will read. It lists the bands that are left to do in `pending`, and returns how many
// there are.
pub inline fn Clashes.start_row(
  self,
  candidate: Candidate,
  wanted: [Groups],
  edit row: [Bits],
  edit pending: [u32],
) -> Size {
  require row.size == wanted.size

  panels = @panels[band_of(candidate) * @band_count..][..@band_count]
  var with_strips: Size = 0, with_words: Size = 0
  for i, part in wanted {
    strips = panels[part.band].strips
    strips.prefetch(group_of(candidate))
    row[i] = no_bits
    pending[with_strips] = u32(i)
    with_strips += Int(not strips.is_empty())
  }

  for at in 0..with_strips {
    i = pending[at]
    strip = panels[wanted[i].band].strips[group_of(candidate)]
    row[i] = bits.whole_groups(strip.full)
    pending[with_words] = i
    with_words += Int(strip.mixed & wanted[i].groups != 0)
  }

  for i in pending[..with_words] {
    panel = panels[wanted[i].band]
    start = panel.strips[group_of(candidate)].row_start(candidate)
    panel.words.prefetch(start)
    panel.words.prefetch(start + band_groups - 1)
  }

  with_words
}

pub inline fn Clashes.finish_row(
  self,
  candidate: Candidate,
  wanted: [Groups],
  edit row: [Bits],
  pending: [u32],
) {
  panels = @panels[band_of(candidate) * @band_count..][..@band_count]
  for i in pending { row[i] = panels[wanted[i].band].row_of(candidate) }
}

inline fn Panel.row_of(self, candidate: Candidate) -> Bits {
  strip = @strips[group_of(candidate)]
  row = @words[strip.row_start(candidate)..][..band_groups]
  var stored = no_bits, positions = no_bits, found = no_bits
  for k in 0..band_groups { stored[k] = row[k] }
  for k in 0..band_groups {
    positions[k] = u16.wrap((strip.mixed & ((u32(1) << k) - 1)).count_ones())
  }

  for k in 0..band_groups { found[k] = stored[Int(positions[k] & 31)] }
  for k in 0..band_groups {
    uniform: u16 = if (strip.full >> k) & 1 == 1 { 0xffff } else { 0 }
    found[k] = if (strip.mixed >> k) & 1 == 1 { found[k] } else { uniform }
  }

  found
}

inline fn Strip.row_start(self, candidate: Candidate) -> Size {
  Int(@start) + lane_of(candidate) * @mixed.count_ones()
}
