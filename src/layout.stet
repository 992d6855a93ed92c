// Puts colors in an order in which those that look alike are together, as the leaves of a k-d tree
// are. Any order gives the same answers, but this one lets most colors be compared many at a time.
import parallel
import ./color { Look }

// A look, and the number by which the caller knows it.
pub data Point { look: Look, id: u32 }

// Below this many points, a second core isn't worth asking.
const least_to_share = 4_096

// Makes each run of `leaf` points a compact box, and likewise each aligned 2, 4 or 8 such runs.
pub fn arrange(edit points: [Point], leaf: Size) {
  require leaf > 0
  claim is_permutation(points, old points)

  if points.size <= leaf { return }
  var middle = leaf
  while 2 * middle < points.size { middle *= 2 }
  match widest_axis(points) {
    :lightness => select(edit points, middle, point => point.look.lightness)
    :a => select(edit points, middle, point => point.look.a)
    :b => select(edit points, middle, point => point.look.b)
  }

  if points.size < least_to_share {
    arrange(edit points[..middle], leaf)
    arrange(edit points[middle..], leaf)
  } else {
    parallel.parts(
      edit points,
      [0, middle, points.size],
      (_, edit part) => arrange(edit part, leaf),
    )
  }
}

type Axis = lightness | a | b

// Lightness counts double, since it's what every kind of vision keeps. A sample is enough to judge.
fn widest_axis(points: [Point]) -> Axis {
  var sums = [0; 3], squares = [0; 3], count = 0
  for i in 0..points.size by points.size / 64 + 1 {
    look = points[i].look
    for axis, value in [2 * Int(look.lightness), Int(look.a), Int(look.b)] {
      sums[axis] += value
      squares[axis] += value * value
    }

    count += 1
  }

  lightness = count * squares[0] - sums[0] * sums[0]
  a = count * squares[1] - sums[1] * sums[1]
  b = count * squares[2] - sums[2] * sums[2]
  if lightness >= max(a, b) { :lightness } else if a >= b { :a } else { :b }
}

// Moves the `count` points with the lowest keys to the front. Each pass halves the range of keys
// that's in doubt, so there are few passes whatever the order.
inline fn select(edit points: [Point], count: Size, key: fn(Point) -> i16) {
  claim is_permutation(points, old points)

  var low = i16.max_value(), high = i16.min_value()
  for point in points { (low, high) = (min(low, key(point)), max(high, key(point))) }

  var start: Size = 0, end = points.size
  while low < high and start < count < end {
    pivot = low + (high - low) / 2
    edit part = points[start..end]
    var below: Size = 0
    for i in 0..part.size {
      is_below = key(part[i]) <= pivot
      part.swap(below, i)
      below += Int(is_below)
    }

    if start + below < count {
      (start, low) = (start + below, pivot + 1)
    } else {
      (end, high) = (start + below, pivot)
    }
  }
}
