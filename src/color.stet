// Colors as people write them, and how far apart two of them look.
import colors

// An opaque sRGB color, written as #rrggbb.
pub data Rgb { red: u8, green: u8, blue: u8 }

pub Rgb is Shown {
  fn text(self) -> Text { "#{@red.hex(2)}{@green.hex(2)}{@blue.hex(2)}" }
}

pub Rgb is FromText {
  misfit = "must be a color such as #1a80c4"

  fn read(text: Str) -> Rgb? {
    digits = try text.strip_prefix("#")
    if digits.size != 6 { return none }
    value = try digits.parse_digits(16)
    Rgb { red: u8.wrap(value >> 16), green: u8.wrap(value >> 8), blue: u8.wrap(value) }
  }
}

// Amounts of red, green and blue light. A screen can show each from 0 to 1.
pub type Light = [F64; 3]

const light_of_channel = List.filled_by(256, level => colors.srgb_to_linear(F64(level) / 255.0))

pub fn Rgb.light(self) -> Light {
  [light_of_channel[@red], light_of_channel[@green], light_of_channel[@blue]]
}

// How different two colors look: their distance in Oklab, scaled so that black and white are 100
// apart.
pub type Distance = Decimal(2) where it >= 0

// No two looks are this many hundredths apart, so any higher limit has the same effect. Its square
// fits in an i32.
pub const beyond_all_looks = 20_000

// Where a color lies in Oklab, in hundredths of a Distance. These are whole numbers so that the
// vector code and the plain code agree exactly, even on a pair that's right at the threshold.
pub data Look { lightness: Lightness, a: Tint, b: Tint }
pub type Lightness = i16 where 0 <= it <= 10_000
pub type Tint = i16 where -4_000 <= it <= 4_000

// What claims say in place of `Look.of`, which would panic on a coordinate that's out of range.
pub spec fn appearance_of(light: Light) -> Look {
  opaque

  [lightness, a, b] = oklab(light)
  Look {
    lightness: i16((lightness * 10_000.0).round().to_int_clamped(0, 10_000)),
    a: i16((a * 10_000.0).round().to_int_clamped(-4_000, 4_000)),
    b: i16((b * 10_000.0).round().to_int_clamped(-4_000, 4_000)),
  }
}

pub spec fn Rgb.appearance(self) -> Look { appearance_of(@light()) }

// Each amount has to be from 0 to 1.
pub fn Look.of(light: Light) -> Look {
  claim result == appearance_of(light)

  [lightness, a, b] = oklab(light)
  Look { lightness: coordinate(lightness), a: coordinate(a), b: coordinate(b) }
}

// The coefficients are Björn Ottosson's definition of Oklab.
pub inline fn oklab(light: Light) -> [F64; 3] {
  [red, green, blue] = light
  long = (0.4122214708 * red + 0.5363325363 * green + 0.0514459929 * blue).cbrt()
  medium = (0.2119034982 * red + 0.6806995451 * green + 0.1073969566 * blue).cbrt()
  short = (0.0883024619 * red + 0.2817188376 * green + 0.6299787005 * blue).cbrt()
  [
    0.2104542553 * long + 0.7936177850 * medium - 0.0040720468 * short,
    1.9779984951 * long - 2.4285922050 * medium + 0.4505937099 * short,
    0.0259040371 * long + 0.7827717662 * medium - 0.8086757660 * short,
  ]
}

fn coordinate(amount: F64) -> i16 {
  i16((amount * 10_000.0).round().to_int() else panic("light from 0 to 1 has a place in Oklab"))
}

// How the color looks to typical vision in neutral light.
pub fn Rgb.look(self) -> Look { Look.of(@light()) }

pub spec fn squared_distance(first: Look, second: Look) -> Int {
  (first.lightness - second.lightness) * (first.lightness - second.lightness)
    + (first.a - second.a) * (first.a - second.a)
    + (first.b - second.b) * (first.b - second.b)
}

// This rounds down, so a pair that misses a threshold is never shown as meeting it.
pub fn distance(first: Look, second: Look) -> Distance {
  claim result.units * result.units <= squared_distance(first, second)
  claim squared_distance(first, second) < (result.units + 1) * (result.units + 1)

  lightness = Int(first.lightness) - second.lightness
  a = Int(first.a) - second.a
  b = Int(first.b) - second.b
  Distance.units((lightness * lightness + a * a + b * b).isqrt())
}
