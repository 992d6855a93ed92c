import random
import ./color { Distance, distance }
import ./layout { Point }
import ./samples { dim, hex, random_color, red_green, typical }
import ./verdict

// The plain version compares one pair at a time.
fn expect_plain_answers(candidates: [Rgb], conditions: [Condition], threshold: Threshold) {
  table = Clashes(candidates, conditions, threshold)
  for i, first in candidates {
    for j, second in candidates {
      expect table.has(u32(i), u32(j))
        == (verdict.closest(first, second, conditions).distance < threshold)
    }
  }
}

test "the table has the plain answers, for any colors and matrices" (
  candidates: List<Rgb>,
  condition: Condition,
  threshold: Threshold,
) {
  expect_plain_answers(candidates.first_items(6), [condition, typical()], threshold)
}

test "the table has the plain answers, on either side of a whole word" {
  var rng = random.new(1)
  candidates = List.filled_by(each(0, 1, 31, 32, 33, 64, 70), _ => random_color(edit rng))
  expect_plain_answers(candidates, [typical(), red_green(), dim()], 15)
}

test "the table is exact at the threshold" (first: Rgb, second: Rgb) {
  conditions = [typical(), dim()]
  apart = verdict.closest(first, second, conditions).distance
  if apart > 0 {
    expect not Clashes([first, second], conditions, apart).has(0, 1)
  }

  expect Clashes([first, second], conditions, apart + Distance.units(1)).has(0, 1)
}

test "no lane overflows at the corners of sRGB" {
  corners = ["000000", "0000ff", "00ff00", "00ffff", "ff0000", "ff00ff", "ffff00", "ffffff"]
  threshold = Threshold.units(each(1, 5_000, 10_000, 10_001, 50_000, Int.max_value()))
  expect_plain_answers(corners.map(digits => hex("#{digits}")), [typical()], threshold)
}

// The candidates are arranged as they are in use, so that boxes settle many of the tiles.
test "a table of several bands has the plain answers" {
  set_time_limit(120s)
  var rng = random.new(3)
  unordered = List.filled_by(each(512, 1_100), _ => random_color(edit rng))
  var points = List.filled_by(unordered.size, i => Point { look: unordered[i].look(), id: u32(i) })
  layout.arrange(edit points, group_size)
  candidates = points.map(point => unordered[point.id])
  conditions = [typical(), red_green(), dim()]
  looks = candidates.map(seen => conditions.map(condition => condition.look(seen)))
  threshold = Threshold.units(each(300, 3_000))
  table = Clashes(candidates, conditions, threshold)
  for i in 0..candidates.size by 5 {
    bands = List.filled_by(table.band_count, band => u32(band)).reversed()
    wanted = bands.map(band => Groups { band, groups: u32.max_value() })
    var row = bands.map(_ => no_bits), pending = copy bands
    count = table.start_row(u32(i), wanted, edit row, edit pending)
    table.finish_row(u32(i), wanted, edit row, pending[..count])
    for at, band in bands {
      expect row[at] == table.against(u32(i), band)
      for j in Int(band) * band_size..min((Int(band) + 1) * band_size, candidates.size) {
        is_near = [0, 1, 2].any(k => distance(looks[i][k], looks[j][k]) < threshold)
        expect table.has(u32(i), u32(j)) == is_near
        expect bits.bit_at(row[at], u32(j)) == Int(is_near)
      }
    }
  }
}
