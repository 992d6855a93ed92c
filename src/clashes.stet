// Compares every candidate color with every other under all conditions, and keeps the answers. Two
// candidates *clash* if any condition brings them closer than the threshold.
//
// If candidates that look alike are together, then in most tiles either all of them clash or none
// do. Only the other tiles take a bit for each answer.
import masks
import parallel
import cpu/simd
import ./color { Rgb }
import ./design { Threshold }
import ./tiles { Band, Comparison, Tile, band_groups, band_size, group_size }
import ./vision { Condition }

// A candidate's position in the list that the table was built from.
pub type Candidate = u32

// A bit for each candidate of a band, in a word for each group.
pub type Bits = [u16; band_groups]

pub const no_bits: Bits = [0; band_groups]

// There's a panel for each two bands, in each order.
pub type Clashes { pub readonly band_count: Size, panels: List<Panel> }

// The answers for the candidates of one band, against those of another. It has a strip for each
// group of the first, or no strips if nothing clashes.
type Panel { strips: List<Strip> = [], words: List<u16> = [] }

// A bit for each of a group's tiles in which all clash, and for each in which some do. From `start`
// on, each of its candidates in turn has a word for each mixed tile.
data Strip { full: u32, mixed: u32, start: u32 }

// No two looks are this many hundredths apart, so any higher threshold gives the same table. Its
// square fits in a lane.
const beyond_all_looks = 20_000

pub fn Clashes.new(candidates: [Rgb], conditions: [Condition], threshold: Threshold) -> Clashes {
  band_count = candidates.size.ceil_div(band_size)
  bands = parallel.filled_by(band_count, band => {
    Band(candidates[band * band_size..].first_items(band_size), conditions)
  })

  // To clash is mutual, so each two bands are compared once, and give both of their panels.
  limit = i32(min(threshold.units, beyond_all_looks).pow(2))
  found = parallel.filled_by(band_count, first => {
    var comparison = Comparison()
    bands[first..].map(second => {
      comparison.compare(bands[first], second, limit)
      panels_of(comparison)
    })
  })

  var panels = List.filled(band_count * band_count, Panel {})
  for first, row in take found {
    for offset, (forward, backward) in take row {
      panels[first * band_count + first + offset] = forward
      panels[(first + offset) * band_count + first] = backward
    }
  }

  Clashes { band_count, panels }
}

// Returns the first band's panel against the second, and the second's against the first.
simd fn panels_of(comparison: Comparison) -> (Panel, Panel) {
  if masks.bitmask_x32(k => comparison.full[k] | comparison.mixed[k] != 0) == 0 {
    return (Panel {}, Panel {})
  }

  (
    panel_of(comparison.full, comparison.mixed, (own, other) => {
      tiles.transposed(comparison.tiles[own][other])
    }),
    panel_of(flipped(comparison.full), flipped(comparison.mixed), (own, other) => {
      comparison.tiles[other][own]
    }),
  )
}

inline fn flipped(rows: [u32; band_groups]) -> [u32; band_groups] {
  var columns = rows
  for column in 0..band_groups {
    bit = u32(1) << column
    columns[column] = masks.bitmask_x32(row => rows[row] & bit != 0)
  }

  columns
}

inline fn panel_of(
  full: [u32; band_groups],
  mixed: [u32; band_groups],
  tile_at: fn(masks.Lane32, masks.Lane32) -> Tile,
) -> Panel {
  var size = 0
  strips = List.filled_by(band_groups, own => {
    start = u32(size)
    size += group_size * mixed[own].count_ones()
    Strip { full: full[own], mixed: mixed[own], start }
  })

  // The spare words let a whole vector be read from any row.
  var words = List.filled(size + band_groups, u16(0))
  for own in 0..band_groups {
    var left = mixed[own], at = Int(strips[own].start)
    width = left.count_ones()
    while left != 0 {
      tile = tile_at(own, left.trailing_zeros() % band_groups)
      left &= left - 1
      edit column = words[at..][..(group_size - 1) * width + 1]
      for lane in 0..group_size { column[lane * width] = tile[lane] }
      at += 1
    }
  }

  Panel { strips, words }
}

pub fn Clashes.has(self, first: Candidate, second: Candidate) -> Bool {
  panel = @panels[band_of(first) * @band_count + band_of(second)]
  if panel.strips.is_empty() { return false }
  strip = panel.strips[group_of(first)]
  tile = u32(1) << group_of(second)
  if strip.mixed & tile == 0 { return strip.full & tile != 0 }
  word = panel.words[strip.row_start(first) + (strip.mixed & (tile - 1)).count_ones()]
  (word >> lane_of(second)) & 1 == 1
}

// Returns a bit for each candidate of a band that clashes with this one.
pub inline fn Clashes.against(self, candidate: Candidate, band: Size) -> Bits {
  panel = @panels[band_of(candidate) * @band_count + band]
  if panel.strips.is_empty() { return no_bits }
  strip = panel.strips[group_of(candidate)]
  row = panel.words[strip.row_start(candidate)..][..band_groups]
  var stored = no_bits, positions = no_bits, bits = no_bits
  for k in 0..band_groups { stored[k] = row[k] }
  for k in 0..band_groups {
    positions[k] = u16.wrap((strip.mixed & ((u32(1) << k) - 1)).count_ones())
  }

  for k in 0..band_groups { bits[k] = stored[Int(positions[k] & 31)] }
  for k in 0..band_groups {
    uniform: u16 = if (strip.full >> k) & 1 == 1 { 0xffff } else { 0 }
    bits[k] = if (strip.mixed >> k) & 1 == 1 { bits[k] } else { uniform }
  }

  bits
}

inline fn Strip.row_start(self, candidate: Candidate) -> Size {
  Int(@start) + lane_of(candidate) * @mixed.count_ones()
}

pub inline fn band_of(candidate: Candidate) -> Size { Int(candidate / band_size) }

pub inline fn group_of(candidate: Candidate) -> masks.Lane32 {
  Int(candidate / group_size % band_groups)
}

pub inline fn lane_of(candidate: Candidate) -> masks.Lane16 { Int(candidate % group_size) }

// Returns a bit for each candidate that clashes with this one.
pub simd fn Clashes.row(self, candidate: Candidate) -> List<u32> {
  var row = List.filled(@band_count * band_groups / 2, u32(0))
  for band in 0..@band_count {
    bits = @against(candidate, band)
    edit words = row[band * 16..][..16]
    for k in 0..16 { words[k] = u32(bits[2 * k]) | (u32(bits[2 * k + 1]) << 16) }
  }

  row
}

// Adds `step` to the count of each of `others` that's in the row.
pub simd fn tally(row: [u32], others: [Candidate], step: i32, edit counts: [i32]) {
  require others.size == counts.size

  simd.enable_gathers()

  // A count is at most a color's number of neighbors, so it never wraps.
  for k in 0..others.size {
    counts[k] +%= i32.wrap((row[Int(others[k] / 32)] >> (others[k] % 32)) & 1) *% step
  }
}
