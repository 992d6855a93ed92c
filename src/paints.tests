import sim

fn Range.listed(self) -> List<Text> { List.filled_by(@colors.size, i => "{@name(i)} {@colors[i]}") }

fn listed(source: Str) -> List<Text> { parse(source).listed() }

fn mistake(source: [u8]) -> Text {
  _ = parse(source) catch e { return e.message }
  "nothing"
}

test "a range is read as a spreadsheet saves it" {
  expect listed("\u{feff}color,price,name\r\n#FF0000,12,\"Red, gloss\"\r\n #0000ff ,9, Blue\r\n")
    == ["Red, gloss #ff0000", "Blue #0000ff"]
}

test "columns that are ignored may share a heading" {
  expect listed("name,note,color,note\nRed,gloss,#ff0000,new\n") == ["Red #ff0000"]
}

// Quotes a cell as a spreadsheet does.
fn quoted(cell: Str) -> Text { "\"{cell.replace("\"", "\"\"")}\"" }

test "other columns change nothing, whatever they're called and hold" (heading: Text, cell: Text) {
  var rows: List<List<Text>> = [["name", "color"], ["Red", "#ff0000"], ["Blue", "#0000ff"]]
  for _ in 0..Sim.below(5) {
    at = Sim.below(rows[0].size + 1)
    rows[0].insert(at, sim.one_of(["", "note", " note", "Name", quoted("x{heading}")]))
    for edit row in rows[1..] { row.insert(at, sim.one_of(["", "#00ff00", quoted(cell)])) }
  }

  expect listed(rows.map(row => row.join(",")).join("\n")) == ["Red #ff0000", "Blue #0000ff"]
}

test "a mistake in a range is refused, and its place is named" {
  expect mistake("name,color\nRed,#ff0000\nBlue,blue\n")
    == "color: must be a color such as #1a80c4, on line 3"
  expect mistake("name,color\n,#ff0000\n")
    == "name: can't be blank or hold a control character, on line 2"
  expect mistake("name\nRed\n") == "color: there's no column with this name, on line 1"
  expect mistake("color,name,color\n#ff0000,Red,#0000ff\n") == "color: two columns have this name"
  expect mistake("\u{feff}name,color,\"name\"\nRed,#ff0000,Blue\n")
    == "name: two columns have this name"
  expect mistake("") == "name: there's no column with this name, on line 1"
  expect mistake("name,color\n") == "has no paints"
  expect mistake([0xff]) == "must be UTF-8 text"
}

test "a usual file takes the fast path" {
  text =
    each("name,color\nA,#000000", "\u{feff}color, x ,name\r\n\"#000000\",,\" Grün, matt\"\r\n\r\n")
  expect simple_range(text, 4)?.listed() == any_range(text).listed()
}

// Most choices are valid, so that a file often has just one oddity.
fn any_file() -> Text {
  headings = sim.one_of(["name,color", "color,x,name", "\"name\", color\t,", "name,color,x,x"])
  var text = sim.one_of(["", "", "", "\u{feff}", "\n"]) + headings
  for _ in 0..Sim.below(5) {
    text += sim.one_of(["\n", "\n", "\r\n", "\n\n"])
    text += headings.split(',').map(heading => any_cell(heading)).join(",")
  }

  text += sim.one_of(["", "\n", "\r\n"])
  if Sim.below(2) == 0 { return text }
  at = text.first_bytes(Sim.below(text.size + 1)).size
  text.insert(at, sim.one_of([
    "\"",
    "\"\"",
    ",",
    "\n",
    "\r",
    " ",
    "\t",
    "\u{feff}",
    "\u{1b}",
    "\u{a0}",
    "\u{200f}",
  ]))
  text
}

fn any_cell(heading: Str) -> Text {
  cell = if heading.contains("color") {
    sim.one_of(["#1a80c4", " #FFFFFF\t"])
  } else if heading.contains("name") {
    sim.one_of(["A", " Sky 4 ", "Grün", "'=1", "\u{200e} אפור\t\u{61c}"])
  } else {
    sim.one_of(["", "12"])
  }

  if Sim.below(3) == 0 { "\"{cell}\"" } else { cell }
}

test "the fast path reads what the CSV library does, or leaves the file to it" (piece_size: u8) {
  for _ in 0..100 {
    text = any_file()
    range = simple_range(text, 1 + Int(piece_size)) else continue
    expect range.listed() == any_range(text).listed()
  }
}

test "each name stays with its color, wherever the file is cut into pieces" {
  rows = List.filled_by(40, i => "{"Grün ".repeat(i % 4)}{i} #0000{i.zero_pad(2)}")
  text = "name,color\n" + rows.map(row => row.replace(" #", ",#")).join("\n")
  range = simple_range(text, each(1..60)) else panic("the file is a usual one")
  expect range.listed() == rows
}
