import random

test "every point is kept" (looks: List<Look>) {
  points = List.filled_by(looks.size, i => Point { look: looks[i], id: u32(i) })
  var arranged = copy points
  arrange(edit arranged, each(1, 4))
  expect arranged.sorted_by(point => point.id) == points
}

test "shuffled grays are put in runs by lightness" {
  var rng = random.new(1)
  var points = List.filled_by(each(5, 64, 5_000), i => {
    Point { look: Look { lightness: i16(i), a: 0, b: 0 }, id: u32(i) }
  })

  rng.shuffle(edit points)
  arrange(edit points, 4)
  for i, point in points { expect Int(point.id) / 4 == i / 4 }
}
