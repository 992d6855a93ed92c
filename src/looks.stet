// The looks of a group of 16 colors, with one in each lane of a vector.
import masks
import ./bits { group_size }
import ./color { Look, Rgb }
import ./vision { Condition }

// Coordinates are stored two to a 32-bit lane, because one instruction squares two neighboring
// 16-bit numbers and adds them. Their ranges keep all of the arithmetic here from wrapping.
pub data Looks { lightness_and_a: [u32; group_size], b: [u32; group_size] }

pub const no_looks = Looks { lightness_and_a: [0; group_size], b: [0; group_size] }

// One lane of a Looks.
pub data Lane { lightness_and_a: u32, b: u32 }

pub inline fn Lane.of(look: Look) -> Lane {
  Lane { lightness_and_a: paired(look.lightness, look.a), b: paired(look.b, 0) }
}

inline fn paired(low: i16, high: i16) -> u32 { u32(u16.wrap(low)) | (u32(u16.wrap(high)) << 16) }

pub inline fn Lane.look(self) -> Look {
  Look {
    lightness: i16.wrap(@lightness_and_a),
    a: i16.wrap(@lightness_and_a >> 16),
    b: i16.wrap(@b),
  }
}

pub inline fn Looks.lane(self, lane: Size) -> Lane {
  Lane { lightness_and_a: @lightness_and_a[lane], b: @b[lane] }
}

pub inline fn Looks.put(edit self, lane: Size, look: Lane) {
  (@lightness_and_a[lane], @b[lane]) = (look.lightness_and_a, look.b)
}

// The light of each color in a group.
pub type Lights { red: [F64; group_size], green: [F64; group_size], blue: [F64; group_size] }

// Spare lanes repeat the last color.
pub fn Lights.new(colors: [Rgb]) -> Lights {
  require 0 < colors.size <= group_size

  var lights = Lights { red: [0.0; group_size], green: [0.0; group_size], blue: [0.0; group_size] }
  for k in 0..group_size {
    [red, green, blue] = colors[min(k, colors.size - 1)].light()
    (lights.red[k], lights.green[k], lights.blue[k]) = (red, green, blue)
  }

  lights
}

// Each lane does the arithmetic of `Condition.look`, in the same order, so it gets the same answer.
pub simd fn Lights.under(self, condition: Condition) -> Looks {
  var lightness = [0.0; group_size], a = [0.0; group_size], b = [0.0; group_size]
  for k in 0..group_size {
    amounts = color.oklab(condition.seen([@red[k], @green[k], @blue[k]]))
    (lightness[k], a[k], b[k]) = (amounts[0], amounts[1], amounts[2])
  }

  (lightnesses, reds, yellows) = (coordinates(lightness), coordinates(a), coordinates(b))
  var looks = no_looks
  for k in 0..group_size {
    looks.lightness_and_a[k] = paired(lightnesses[k], reds[k])
    looks.b[k] = paired(yellows[k], 0)
  }

  looks
}

// One test for all the lanes lets them be converted at once.
inline fn coordinates(amounts: [F64; group_size]) -> [i16; group_size] {
  var rounded = amounts, whole = [i16(0); group_size]
  for k in 0..group_size { rounded[k] = (amounts[k] * 10_000.0).round() }
  if masks.bitmask_x16(k => rounded[k].abs() <= 10_000.0) != 0xffff {
    panic("light from 0 to 1 has a place in Oklab")
  }

  for k in 0..group_size { whole[k] = i16(rounded[k].to_int_clamped(-10_000, 10_000)) }
  whole
}

// Returns `start` plus the square of each look's distance from another.
pub inline fn Looks.squared_distances(self, from: Lane, start: i32 = 0) -> [i32; group_size] {
  first = gaps(unpacked(@lightness_and_a), unpacked([from.lightness_and_a; group_size]))
  second = gaps(unpacked(@b), unpacked([from.b; group_size]))
  var sums = [start; group_size]
  for k in 0..group_size { sums[k] = start +% squares(first, k) +% squares(second, k) }
  sums
}

// Returns the lowest and the highest corner of the box around some looks.
pub inline fn corners(groups: [Looks]) -> (Lane, Lane) {
  var low = [i16.max_value(); 3], high = [i16.min_value(); 3]
  for group in groups {
    for axis in 0..3 {
      (lanes, shift) = if axis == 2 { (group.b, 0) } else { (group.lightness_and_a, 16 * axis) }
      var least = low[axis], most = high[axis]
      for k in 0..group_size { least = min(least, i16.wrap(lanes[k] >> shift)) }
      for k in 0..group_size { most = max(most, i16.wrap(lanes[k] >> shift)) }
      (low[axis], high[axis]) = (least, most)
    }
  }

  (
    Lane { lightness_and_a: paired(low[0], low[1]), b: paired(low[2], 0) },
    Lane { lightness_and_a: paired(high[0], high[1]), b: paired(high[2], 0) },
  )
}

// Two coordinates of each lane.
pub type Pairs = [i16; 2 * group_size]

pub inline fn unpacked(lanes: [u32; group_size]) -> Pairs {
  var pairs = [i16(0); 2 * group_size]
  for k in 0..2 * group_size { pairs[k] = i16.wrap(lanes[k / 2] >> (16 * (k % 2))) }
  pairs
}

pub inline fn gaps(first: Pairs, second: Pairs) -> Pairs {
  var result = first
  for k in 0..2 * group_size { result[k] = first[k] -% second[k] }
  result
}

pub inline fn squares(pairs: Pairs, lane: Size) -> i32 {
  require lane < group_size

  (even, odd) = (i32(pairs[2 * lane]), i32(pairs[2 * lane + 1]))
  even *% even +% odd *% odd
}
