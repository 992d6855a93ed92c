// The conditions under which a color is seen: a kind of vision, in a kind of light.
import arrays
import colors
import ./color { Light, Look, Rgb }

// This range rules out NaN, and any number so large that two matrices in a row would overflow.
pub type Gain = F64 where -1e100 <= it <= 1e100

// Acts on linear light. The rows give the red, green and blue that come out.
pub type Matrix = [[Gain; 3]; 3]

pub const identity: Matrix = [[1.0, 0.0, 0.0], [0.0, 1.0, 0.0], [0.0, 0.0, 1.0]]

pub data Condition { name: Text, vision: Matrix, lighting: Matrix = identity }

fn apply(matrix: Matrix, light: Light) -> Light {
  arrays.map(matrix, row => row[0] * light[0] + row[1] * light[1] + row[2] * light[2])
}

// The lamp acts before the eye does. Published matrices take some colors a little outside sRGB, and
// those are brought back to its edge, so the preview shows the color that was measured.
fn Condition.light(self, color: Rgb) -> Light {
  arrays.map(apply(@vision, apply(@lighting, color.light())), amount => amount.clamp(0.0, 1.0))
}

pub fn Condition.look(self, color: Rgb) -> Look { Look.of(@light(color)) }

// Returns the color that shows someone with typical vision what this one looks like.
pub fn Condition.simulate(self, color: Rgb) -> Rgb {
  [red, green, blue] = arrays.map(@light(color), amount => {
    u8((colors.linear_to_srgb(amount) * 255.0).round().to_int_clamped(0, 255))
  })

  Rgb { red, green, blue }
}
