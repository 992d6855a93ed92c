// The conditions under which a color is seen: a kind of vision, in a kind of light.
import colors
import ./color { Light, Look, Rgb, appearance_of }

// This range rules out NaN, and any number so large that two matrices in a row would overflow.
pub type Gain = F64 where -1e100 <= it <= 1e100

// Acts on linear light. The rows give the red, green and blue that come out.
pub type Matrix = [[Gain; 3]; 3]

pub const identity: Matrix = [[1.0, 0.0, 0.0], [0.0, 1.0, 0.0], [0.0, 0.0, 1.0]]

pub data Condition { name: Text, vision: Matrix, lighting: Matrix = identity }

inline fn apply(matrix: Matrix, light: Light) -> Light {
  [mix(matrix[0], light), mix(matrix[1], light), mix(matrix[2], light)]
}

inline fn mix(row: [Gain; 3], light: Light) -> F64 {
  row[0] * light[0] + row[1] * light[1] + row[2] * light[2]
}

// The lamp acts before the eye does. Published matrices take some colors a little outside sRGB, and
// those are brought back to its edge, so the preview shows the color that was measured.
pub inline fn Condition.seen(self, light: Light) -> Light {
  [red, green, blue] = apply(@vision, apply(@lighting, light))
  [red.clamp(0.0, 1.0), green.clamp(0.0, 1.0), blue.clamp(0.0, 1.0)]
}

pub spec fn Condition.appearance(self, color: Rgb) -> Look { appearance_of(@seen(color.light())) }

pub fn Condition.look(self, color: Rgb) -> Look { Look.of(@seen(color.light())) }

// Returns the color that shows someone with typical vision what this one looks like.
pub fn Condition.simulate(self, color: Rgb) -> Rgb {
  [red, green, blue] = @seen(color.light())
  Rgb { red: level_of(red), green: level_of(green), blue: level_of(blue) }
}

fn level_of(amount: F64) -> u8 {
  u8((colors.linear_to_srgb(amount) * 255.0).round().to_int_clamped(0, 255))
}
