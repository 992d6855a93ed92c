const red = Rgb { red: 255, green: 0, blue: 0 }
const green = Rgb { red: 0, green: 255, blue: 0 }
const black = Rgb { red: 0, green: 0, blue: 0 }

const red_as_green: Matrix = [[0.0, 0.0, 0.0], [1.0, 0.0, 0.0], [0.0, 0.0, 0.0]]
const only_red: Matrix = [[1.0, 0.0, 0.0], [0.0, 0.0, 0.0], [0.0, 0.0, 0.0]]

test "the identity changes no color" (color: Rgb) {
  typical = Condition { name: "typical", vision: identity }
  expect typical.simulate(color) == color and typical.look(color) == color.look()
}

test "each row of a matrix gives one channel of the result" {
  expect Condition { name: "", vision: red_as_green }.simulate(red) == green
}

test "lighting acts before vision" {
  expect Condition { name: "", vision: red_as_green, lighting: only_red }.simulate(red) == green
  expect Condition { name: "", vision: only_red, lighting: red_as_green }.simulate(red) == black
}

test "a matrix acts on linear light, and not on sRGB's levels" {
  half: Matrix = [[0.5, 0.0, 0.0], [0.0, 0.5, 0.0], [0.0, 0.0, 0.5]]
  expect Condition { name: "", vision: half }.simulate(red) == Rgb { red: 188, green: 0, blue: 0 }
}

test "the largest gains give a color at the edge of sRGB" {
  huge: Matrix = [[1e100, 1e100, 1e100], [-1e100, 0.0, 0.0], [0.0, 0.0, 0.0]]
  expect Condition { name: "", vision: huge, lighting: only_red }.look(red) == red.look()
  expect Condition { name: "", vision: huge, lighting: huge }.look(red) == black.look()
}

test "any matrices give a color a look" (condition: Condition, color: Rgb) {
  _ = condition.look(color)
  _ = condition.simulate(color)
}
