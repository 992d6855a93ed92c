import random

test "each word and each bit goes to its place" (seed: u64) {
  var rng = random.new(seed), tiles = [[u16(0); group_size]; band_groups]
  for edit tile in tiles {
    for edit word in tile { word = u16.wrap(rng.next()) }
  }

  rows = rows_of(tiles)
  swapped = each_tile(rows)
  for i, tile in tiles {
    for row, word in tile {
      expect rows[row][i] == word
      for column in 0..group_size {
        expect (swapped[column][i] >> row) & 1 == (word >> column) & 1
      }
    }
  }
}
