import ./samples { hex }

fn listed(source: Str) -> List<Text> { parse(source).map(paint => "{paint.name} {paint.color}") }

fn mistake(source: [u8]) -> Text {
  _ = parse(source) catch e { return e.message }
  "nothing"
}

test "a range is read as a spreadsheet saves it" {
  expect listed("\u{feff}color,price,name\r\n#FF0000,12,\"Red, gloss\"\r\n #0000ff ,9, Blue\r\n")
    == ["Red, gloss #ff0000", "Blue #0000ff"]
}

test "a mistake in a range is refused, and its place is named" {
  expect mistake("name,color\nRed,#ff0000\nBlue,blue\n")
    == "color: must be a color such as #1a80c4, on line 3"
  expect mistake("name,color\n,#ff0000\n")
    == "name: can't be blank or hold a control character, on line 2"
  expect mistake("name\nRed\n") == "color: there's no column with this name, on line 1"
  expect mistake("name,color\n") == "has no paints"
  expect mistake([0xff]) == "must be UTF-8 text"
}

fn grays() -> List<Paint> {
  ["#000000", "#909090", "#848484", "#ffffff", "#848484"].map(text => Paint(text, hex(text)))
}

fn positions(role: Role, max_change: Distance) -> List<Size> {
  nearby(role, grays(), max_change).map(replacement => replacement.paint)
}

test "nearby paints come nearest first, and then in the range's order" {
  expect positions(Role { name: "A", color: hex("#808080") }, 10) == [2, 4, 1]
}

test "a paint that's exactly as far as is allowed is nearby" {
  black = Role { name: "A", color: hex("#000000") }
  expect positions(black, 100).has(3) and not positions(black, 99.99).has(3)
}

test "a locked color has no replacements" {
  expect positions(Role { name: "A", color: hex("#808080"), locked: true }, 100).is_empty()
}
