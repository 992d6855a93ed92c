// The terms and lemmas that only the proofs in tiles.stet use.
part of tiles

spec fn are_boxed(
  groups: [Looks; band_groups],
  lows: [Looks; 2],
  highs: [Looks; 2],
  count: Int,
) -> Bool {
  every group in 0..band_groups {
    if group < count {
      groups[group].is_within(corner(lows, group).look(), corner(highs, group).look())
    }
  }
}

spec fn Doubt.covers(self, cell: Cell) -> Bool {
  @group == cell.group and has_bit(@others, cell.other)
}

spec fn is_doubted(doubts: [Doubt], cell: Cell, condition: Int) -> Bool {
  any doubt in doubts { doubt.condition == condition and doubt.covers(cell) }
}

spec fn are_possible(doubts: [Doubt], first: Band, second: Band) -> Bool {
  every doubt in doubts {
    doubt.condition < first.views.size
      and doubt.group < band_groups
      and has_bit(first.groups, doubt.group)
      and every k in 0..band_groups {
        if has_bit(doubt.others, k) { has_bit(second.groups, k) }
      }
  }
}

spec fn is_found(doubts: [Doubt], first: Band, second: Band, limit: Int, cell: Cell) -> Bool {
  any doubt in doubts {
    doubt.covers(cell) and is_near(first, second, limit, cell, doubt.condition)
  }
}

spec fn is_gathered(
  tile: Tile,
  earlier: Tile,
  is_open: Bool,
  own: Looks,
  others: Looks,
  limit: Int,
) -> Bool {
  every k in 0..group_size {
    every lane in 0..group_size {
      has_bit(tile[k], lane)
        == ((is_open and has_bit(earlier[k], lane))
          or squared_distance(others.look(k), own.look(lane)) < limit)
    }
  }
}

spec fn is_all(tile: Tile, word: u16) -> Bool {
  every k in 0..group_size { tile[k] == word }
}

spec fn Nearness.allows(self, group: Int, is_near: Bool) -> Bool {
  if is_near { has_bit(@near, group) } else { not has_bit(@inside, group) }
}

spec fn square(number: Int) -> Int { number * number }

spec fn least_gap(low: Int, high: Int, other_low: Int, other_high: Int) -> Int {
  max(max(low - other_high, other_low - high), 0)
}

spec fn most_gap(low: Int, high: Int, other_low: Int, other_high: Int) -> Int {
  min(low - other_high, other_low - high)
}

spec fn least_square(low: Look, high: Look, other_low: Look, other_high: Look) -> Int {
  square(least_gap(low.lightness, high.lightness, other_low.lightness, other_high.lightness))
    + square(least_gap(low.a, high.a, other_low.a, other_high.a))
    + square(least_gap(low.b, high.b, other_low.b, other_high.b))
}

spec fn most_square(low: Look, high: Look, other_low: Look, other_high: Look) -> Int {
  square(most_gap(low.lightness, high.lightness, other_low.lightness, other_high.lightness))
    + square(most_gap(low.a, high.a, other_low.a, other_high.a))
    + square(most_gap(low.b, high.b, other_low.b, other_high.b))
}

proof fn gap_is_bounded(x: Int, low: Int, high: Int, y: Int, other_low: Int, other_high: Int) {
  require low <= x <= high, other_low <= y <= other_high
  claim square(least_gap(low, high, other_low, other_high)) <= (x - y) * (x - y)
  claim (x - y) * (x - y) <= square(most_gap(low, high, other_low, other_high))
}

proof fn boxes_bound_distance(
  look: Look,
  low: Look,
  high: Look,
  other: Look,
  other_low: Look,
  other_high: Look,
) {
  require is_in_box(look, low, high), is_in_box(other, other_low, other_high)
  claim least_square(low, high, other_low, other_high) <= squared_distance(look, other)
  claim squared_distance(look, other) <= most_square(low, high, other_low, other_high)

  gap_is_bounded(
    look.lightness, low.lightness, high.lightness, other.lightness, other_low.lightness,
    other_high.lightness,
  )
  gap_is_bounded(look.a, low.a, high.a, other.a, other_low.a, other_high.a)
  gap_is_bounded(look.b, low.b, high.b, other.b, other_low.b, other_high.b)
}
