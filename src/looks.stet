// The looks of a group of 16 colors, with one in each lane of a vector.
import masks
import ./bits { group_size }
import ./color { Light, Look, Rgb, appearance_of, squared_distance }
import ./vision { Condition }

// Coordinates are stored two to a 32-bit lane, because one instruction squares two neighboring
// 16-bit numbers and adds them. Their ranges keep all of the arithmetic here from wrapping.
pub type Looks {
  pub readonly lightness_and_a: [u32; group_size],
  pub readonly b: [u32; group_size],
}
  claim every k in 0..group_size { is_look(@lightness_and_a[k], @b[k]) }

pub const no_looks = Looks { lightness_and_a: [0; group_size], b: [0; group_size] }

// One lane of a Looks.
pub type Lane { pub readonly lightness_and_a: u32, pub readonly b: u32 }
  claim is_look(@lightness_and_a, @b)

pub spec fn low_half(word: u32) -> Int { Int(i16.wrap(word)) }
pub spec fn high_half(word: u32) -> Int { Int(i16.wrap(word >> 16)) }

spec fn is_look(lightness_and_a: u32, b: u32) -> Bool {
  0 <= low_half(lightness_and_a) <= 10_000
    and -4_000 <= high_half(lightness_and_a) <= 4_000
    and -4_000 <= low_half(b) <= 4_000
    and high_half(b) == 0
}

pub inline fn Lane.of(look: Look) -> Lane {
  claim result.look() == look

  Lane { lightness_and_a: paired(look.lightness, look.a), b: paired(look.b, 0) }
}

inline fn paired(low: i16, high: i16) -> u32 {
  claim low_half(result) == low, high_half(result) == high

  u32(u16.wrap(low)) | (u32(u16.wrap(high)) << 16)
}

pub inline fn Lane.look(self) -> Look {
  Look {
    lightness: i16.wrap(@lightness_and_a),
    a: i16.wrap(@lightness_and_a >> 16),
    b: i16.wrap(@b),
  }
}

pub inline fn Looks.lane(self, lane: Size) -> Lane {
  Lane { lightness_and_a: @lightness_and_a[lane], b: @b[lane] }
}

pub inline fn Looks.look(self, lane: Size) -> Look {
  require lane < group_size
  claim never panics

  @lane(lane).look()
}

pub inline fn Looks.put(edit self, lane: Size, look: Lane) {
  (@lightness_and_a[lane], @b[lane]) = (look.lightness_and_a, look.b)
}

// The light of each color in a group.
pub type Lights { red: [F64; group_size], green: [F64; group_size], blue: [F64; group_size] }

pub inline fn Lights.lane(self, lane: Size) -> Light { [@red[lane], @green[lane], @blue[lane]] }

// Spare lanes repeat the last color.
pub fn Lights.new(colors: [Rgb]) -> Lights {
  require 0 < colors.size <= group_size
  claim every k, seen in colors { identical(result.lane(k), seen.light()) }

  var lights = Lights { red: [0.0; group_size], green: [0.0; group_size], blue: [0.0; group_size] }
  for k in 0..group_size {
    [red, green, blue] = colors[min(k, colors.size - 1)].light()
    (lights.red[k], lights.green[k], lights.blue[k]) = (red, green, blue)
  }

  lights
}

// How the colors look to typical vision in neutral light.
pub simd fn Lights.looks(self) -> Looks {
  claim every k in 0..group_size { result.look(k) == appearance_of(@lane(k)) }

  looks_of(k => @lane(k))
}

pub spec fn Lights.appear_as(self, looks: Looks, condition: Condition) -> Bool {
  every k in 0..group_size { looks.look(k) == appearance_of(condition.seen(@lane(k))) }
}

pub simd fn Lights.under(self, condition: Condition) -> Looks {
  claim @appear_as(result, condition)

  looks_of(k => condition.seen(@lane(k)))
}

// Each lane does the arithmetic of `Look.of`, in the same order, so it gets the same answer.
inline fn looks_of(light_in: pure fn(masks.Lane16) -> Light) -> Looks {
  claim every k in 0..group_size { result.look(k) == appearance_of(light_in(k)) }

  var lightness = [0.0; group_size], a = [0.0; group_size], b = [0.0; group_size]
  for k in 0..group_size {
    amounts = color.oklab(light_in(k))
    (lightness[k], a[k], b[k]) = (amounts[0], amounts[1], amounts[2])
  }

  lightnesses = coordinates(lightness, 0, 10_000)
  (reds, yellows) = (coordinates(a, -4_000, 4_000), coordinates(b, -4_000, 4_000))
  var looks = no_looks
  for k in 0..group_size {
    looks.lightness_and_a[k] = paired(lightnesses[k], reds[k])
    looks.b[k] = paired(yellows[k], 0)
  }

  looks
}

// One test for all the lanes lets them be converted at once.
inline fn coordinates(amounts: [F64; group_size], low: i16, high: i16) -> [i16; group_size] {
  require low <= high
  claim every k in 0..group_size {
    low <= result[k] <= high and (amounts[k] * 10_000.0).round().to_int() == Int(result[k])
  }

  var rounded = amounts, whole = [i16(0); group_size]
  for k in 0..group_size { rounded[k] = (amounts[k] * 10_000.0).round() }
  if masks.bitmask_x16(k => (F64(low) <= rounded[k]) & (rounded[k] <= F64(high))) != 0xffff {
    panic("light from 0 to 1 has a place in Oklab")
  }

  for k in 0..group_size { whole[k] = i16(rounded[k].to_int_clamped(low, high)) }
  whole
}

// Returns `start` plus the square of each look's distance from another.
pub inline fn Looks.squared_distances(self, from: Lane, start: i32 = 0) -> [i32; group_size] {
  claim if start <= 0 {
    every k in 0..group_size { result[k] == start + squared_distance(@look(k), from.look()) }
  }

  first = gaps(unpacked(@lightness_and_a), unpacked([from.lightness_and_a; group_size]))
  second = gaps(unpacked(@b), unpacked([from.b; group_size]))
  var sums = [start; group_size]
  for k in 0..group_size { sums[k] = start +% squares(first, k) +% squares(second, k) }
  sums
}

pub spec fn is_in_box(look: Look, low: Look, high: Look) -> Bool {
  low.lightness <= look.lightness <= high.lightness
    and low.a <= look.a <= high.a
    and low.b <= look.b <= high.b
}

pub spec fn Looks.is_within(self, low: Look, high: Look) -> Bool {
  every k in 0..group_size { is_in_box(@look(k), low, high) }
}

// Returns the lowest and the highest corner of the box around some looks.
pub inline fn corners(groups: [Looks]) -> (Lane, Lane) {
  require groups.size > 0
  claim every group in groups { group.is_within(result.0.look(), result.1.look()) }

  var lightness = no_span, a = no_span, b = no_span
  for done, group in groups {
    invariant lightness.0 >= 0
      and lightness.1 <= 10_000
      and a.0 >= -4000
      and a.1 <= 4000
      and b.0 >= -4000
      and b.1 <= 4000
    invariant every earlier in groups[..done] {
      every k in 0..group_size {
        lightness.0 <= earlier.look(k).lightness <= lightness.1
          and a.0 <= earlier.look(k).a <= a.1
          and b.0 <= earlier.look(k).b <= b.1
      }
    }

    lightness = widened(lightness, k => i16.wrap(group.lightness_and_a[k]))
    a = widened(a, k => i16.wrap(group.lightness_and_a[k] >> 16))
    b = widened(b, k => i16.wrap(group.b[k]))
  }

  prove lightness.0 <= groups[0].look(0).lightness <= lightness.1
    and a.0 <= groups[0].look(0).a <= a.1
    and b.0 <= groups[0].look(0).b <= b.1
  (
    Lane { lightness_and_a: paired(lightness.0, a.0), b: paired(b.0, 0) },
    Lane { lightness_and_a: paired(lightness.1, a.1), b: paired(b.1, 0) },
  )
}

// The least and the most of one coordinate.
type Span = (i16, i16)

const no_span: Span = (i16.max_value(), i16.min_value())

inline fn widened(span: Span, value_in: pure fn(masks.Lane16) -> i16) -> Span {
  claim result.0 <= span.0, result.1 >= span.1
  claim every k in 0..group_size { result.0 <= value_in(k) <= result.1 }
  claim result.0 == span.0 or any k in 0..group_size { result.0 == value_in(k) }
  claim result.1 == span.1 or any k in 0..group_size { result.1 == value_in(k) }

  var least = span.0, most = span.1
  for k in 0..group_size { least = min(least, value_in(k)) }
  for k in 0..group_size { most = max(most, value_in(k)) }
  (least, most)
}

// Two coordinates of each lane.
pub type Pairs = [i16; 2 * group_size]

pub inline fn unpacked(lanes: [u32; group_size]) -> Pairs {
  claim every k in 0..group_size {
    result[2 * k] == low_half(lanes[k]) and result[2 * k + 1] == high_half(lanes[k])
  }

  var pairs = [i16(0); 2 * group_size]
  for k in 0..2 * group_size { pairs[k] = i16.wrap(lanes[k / 2] >> (16 * (k % 2))) }
  pairs
}

pub inline fn gaps(first: Pairs, second: Pairs) -> Pairs {
  claim every k in 0..2 * group_size { result[k] == first[k] -% second[k] }

  var result = first
  for k in 0..2 * group_size { result[k] = first[k] -% second[k] }
  result
}

pub inline fn squares(pairs: Pairs, lane: Size) -> i32 {
  require lane < group_size
  claim if pairs[2 * lane].abs() <= 10_000 and pairs[2 * lane + 1].abs() <= 10_000 {
    0 <= result <= 200_000_000
      and result == pairs[2 * lane] * pairs[2 * lane] + pairs[2 * lane + 1] * pairs[2 * lane + 1]
  }

  (even, odd) = (i32(pairs[2 * lane]), i32(pairs[2 * lane + 1]))
  even *% even +% odd *% odd
}
