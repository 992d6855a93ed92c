// Rearranges 32 tiles at once, from the order in which they're compared to that in which they're
// read.
import masks { Lane16, Lane32 }
import ./bits { Bits, band_groups, group_size, no_bits }
import ./tiles { Tile }

// Tiles side by side. Each row has one word of every tile.
pub type Rows = [Bits; group_size]

pub inline fn rows_of(tiles: [Tile; band_groups]) -> Rows {
  claim every row in 0..group_size {
    every k in 0..band_groups { result[row][k] == tiles[k][row] }
  }

  var rows = [no_bits; group_size]
  for row in 0..group_size {
    for k in 0..band_groups {
      rows[row][k] = tiles[2 * row + k / group_size][k % group_size]
    }
  }

  dealt(dealt(dealt(dealt(rows))))
}

// Puts the words at even positions before those at odd ones.
inline fn dealt(rows: Rows) -> Rows {
  var result = rows
  for row in 0..group_size {
    (first, second, odd) = (rows[2 * (row % 8)], rows[2 * (row % 8) + 1], row / 8)
    for k in 0..band_groups {
      result[row][k] = if k < 16 { first[2 * (k % 16) + odd] } else { second[2 * (k % 16) + odd] }
    }
  }

  result
}

pub spec fn is_swapped(after: Rows, before: Rows, tile: Lane32) -> Bool {
  every row: Lane16 {
    every column: Lane16 {
      has_bit(after[row][tile], column) == has_bit(before[column][tile], row)
    }
  }
}

// Swaps the rows and columns of each tile.
pub inline fn each_tile(rows: Rows) -> Rows {
  claim every k in 0..band_groups { is_swapped(result, rows, k) }

  halves = swap_corners(swap_corners(rows, 8, 0x00ff), 4, 0x0f0f)
  swap_corners(swap_corners(halves, 2, 0x3333), 1, 0x5555)
}

// In each square that's `2 * side` wide, swaps the two corners that are off the diagonal.
inline fn swap_corners(rows: Rows, side: Size, left: u16) -> Rows {
  require side <= 8

  var result = rows
  for row in 0..group_size {
    across = rows[(row ^ side) % group_size]
    kept = if row & side == 0 { left } else { ~left }
    for k in 0..band_groups {
      moved = if row & side == 0 { across[k] <<% side } else { across[k] >> side }
      result[row][k] = (rows[row][k] & kept) | (moved & ~kept)
    }
  }

  result
}
