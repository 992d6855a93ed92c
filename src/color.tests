fn hex(text: Str) -> Rgb { Rgb.read(text) else panic("the test's color is valid") }

expect Rgb.read("#1A80c4") == Rgb { red: 0x1a, green: 0x80, blue: 0xc4 }

test "only #rrggbb is a color" {
  expect Rgb.read(each("", "#", "1a80c4", "#fff", "#1a80c4ff", "#1a80cg", "#+a80c4", "red")) is none
}

test "a color reads back from its text" (color: Rgb) { expect Rgb.read("{color}") == color }

test "the primaries are where Oklab's definition puts them" {
  expect hex("#000000").look() == Look { lightness: 0, a: 0, b: 0 }
  expect hex("#ffffff").look() == Look { lightness: 10_000, a: 0, b: 0 }
  expect hex("#ff0000").look() == Look { lightness: 6280, a: 2249, b: 1258 }
  expect hex("#00ff00").look() == Look { lightness: 8664, a: -2339, b: 1795 }
  expect hex("#0000ff").look() == Look { lightness: 4520, a: -325, b: -3115 }
}

test "a distance is within 0.03 of the one from std's unrounded Oklab" (first: Rgb, second: Rgb) {
  (l1, a1, b1) = colors.rgb(first.red, first.green, first.blue).to_oklab()
  (l2, a2, b2) = colors.rgb(second.red, second.green, second.blue).to_oklab()
  exact = 100.0 * (l1 - l2).hypot(a1 - a2).hypot(b1 - b2)
  expect (F64(distance(first.look(), second.look()).units) / 100.0 - exact).abs() < 0.03
}

expect distance(hex("#000000").look(), hex("#ffffff").look()) == 100
