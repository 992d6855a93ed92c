fn listed(source: Str) -> List<Text> {
  range = parse(source)
  List.filled_by(range.colors.size, i => "{range.name(i)} {range.colors[i]}")
}

fn mistake(source: [u8]) -> Text {
  _ = parse(source) catch e { return e.message }
  "nothing"
}

test "a range is read as a spreadsheet saves it" {
  expect listed("\u{feff}color,price,name\r\n#FF0000,12,\"Red, gloss\"\r\n #0000ff ,9, Blue\r\n")
    == ["Red, gloss #ff0000", "Blue #0000ff"]
}

test "a mistake in a range is refused, and its place is named" {
  expect mistake("name,color\nRed,#ff0000\nBlue,blue\n")
    == "color: must be a color such as #1a80c4, on line 3"
  expect mistake("name,color\n,#ff0000\n")
    == "name: can't be blank or hold a control character, on line 2"
  expect mistake("name\nRed\n") == "color: there's no column with this name, on line 1"
  expect mistake("name,color\n") == "has no paints"
  expect mistake([0xff]) == "must be UTF-8 text"
}
