const sample = """
  \{
    "threshold": 8.5,
    "colors": [
      \{ "name": "A", "color": "#ff0000", "locked": true },
      \{ "name": "B", "color": "#00ff00" },
      \{ "name": "C", "color": "#0000ff" },
      \{ "name": "D", "color": "#000000" }
    ],
    "tell_apart": [["D", "A"], ["C", "B", "A"], ["A", "B"]],
    "vision": [
      \{ "name": "typical", "matrix": [[1, 0, 0], [0, 1, 0], [0, 0, 1]] },
      \{ "name": "other", "matrix": [[0, 1, 0], [0, 1, 0], [0, 0, 1]] }
    ]
  }
  """

const lighting = """
  "lighting": [
    \{ "name": "sun", "matrix": [[1, 0, 0], [0, 1, 0], [0, 0, 1]] },
    \{ "name": "shade", "matrix": [[0.5, 0, 0], [0, 0.5, 0], [0, 0, 0.5]] }
  ], "vision"
  """

test "a design has what its file says" {
  design = parse(sample)
  expect design.threshold == 8.5 and design.max_change == 10
  expect design.roles[0]
    == Role { name: "A", color: Rgb { red: 255, green: 0, blue: 0 }, locked: true }
  expect not design.roles[1].locked
  expect design.conditions.map(condition => condition.name) == ["typical", "other"]
  expect design.conditions[1].vision[0] == [0.0, 1.0, 0.0]
}

test "every two colors in a group are a pair, and each pair is listed once" {
  expect parse(sample).pairs.map(pair => "{pair.first}{pair.second}") == ["01", "02", "03", "12"]
}

const sample_groups = `"tell_apart": [["D", "A"], ["C", "B", "A"], ["A", "B"]],`

// Lists the pairs, with a ! after each that's essential.
fn pairs_of(source: Str) -> Text {
  design = parse(source)
  expect design.essential.all(pair => design.pairs.has(pair))
  design.pairs
    .map(pair => "{pair.first}{pair.second}" + if design.essential.has(pair) { "!" } else { "" })
    .join(" ")
}

test "an essential color makes its pairs essential, and adds none" {
  source = sample.replace(`"B", "color"`, `"B", "essential": true, "color"`)
  expect pairs_of(source) == "01! 02 03 12!" and not parse(source).roles[1].locked
  expect pairs_of(source.replace(`"essential": true`, `"essential": false`)) == "01 02 03 12"
}

test "a color is bare only if it says so, which doesn't lock it or add a pair" {
  is_bare = each(false, true)
  source = sample.replace(`"B", "color"`, "\"B\", \"bare\": {is_bare}, \"color\"")
  roles = parse(source).roles
  expect roles.map(role => role.bare) == [false, is_bare, false, false] and not roles[1].locked
  expect pairs_of(source) == "01 02 03 12"
}

test "an essential group adds its pairs, and one that's given several ways counts once" {
  groups = sample_groups + `"essential": [["D", "C"], ["B", "A"], ["C", "D"]],`
  expect pairs_of(sample.replace(sample_groups, groups)) == "01! 02 03 12 23!"
}

test "either list of groups may be empty or left out" {
  only_essential = each("", `"tell_apart": [],`) + `"essential": [["D", "B", "A"]],`
  expect pairs_of(sample.replace(sample_groups, only_essential)) == "01! 03! 13!"
  expect pairs_of(sample.replace(sample_groups, sample_groups + `"essential": [],`))
    == "01 02 03 12"
}

test "a color is unchecked just if no group names it" {
  (groups, unchecked) = each(
    (`["D", "A"], ["C", "B"]`, ""),
    (`["D", "A"]`, "BC"),
    (`["C", "B"]`, "AD"),
    (`["D", "B"], ["B", "A"]`, "C"),
  )

  design = parse(sample.replace(`["D", "A"], ["C", "B", "A"], ["A", "B"]`, groups))
  expect design.unchecked().map(i => Text(design.roles[i].name)).join("") == unchecked
}

test "each kind of vision is paired with each light" {
  conditions = parse(sample.replace(`"vision"`, lighting)).conditions
  expect conditions.map(condition => condition.name)
    == ["typical in sun", "typical in shade", "other in sun", "other in shade"]
  expect conditions[3].vision[0] == [0.0, 1.0, 0.0] and conditions[3].lighting[0] == [0.5, 0.0, 0.0]
}

// Returns what's wrong with the sample after one change to its text.
fn mistake(before: Str, after: Str) -> Text {
  _ = parse(sample.replace(before, after)) catch e { return e.message }
  "nothing"
}

test "a misspelled lock is refused" {
  expect mistake(`"locked"`, `"lock"`).ends_with("isn't allowed here. Did you mean locked?")
}

test "bare is refused unless it's true or false" {
  value = each(`"yes"`, `"true"`, "1", "0", "[]", `{}`)
  expect mistake(`"locked": true`, `"bare": ` + value) == `"colors[0].bare": must be true or false`
  expect mistake(`"locked": true`, `"bare": null`) == `"colors[0].bare": is null`
}

test "a value that's out of range is refused, and its place is named" {
  expect mistake("8.5", "0") == `"threshold": must be more than 0`
  expect mistake("8.5", "8.505") == `"threshold": must have at most 2 digits after the point`
  expect mistake("8.5", `8.5, "max_change": -1`) == `"max_change": must be at least 0`
  expect mistake("#00ff00", "green") == `"colors[1].color": must be a color such as #1a80c4`
  expect mistake(`"D",`, `" ",`) == `"colors[3].name": can't be blank or hold a control character`
  expect mistake(`["D", "A"]`, `["D"]`) == `"tell_apart[0]": needs at least two colors`
  expect mistake("[1, 0, 0], ", "") == `"vision[0].matrix": has the wrong number of items`
  expect mistake("[1, 0, 0]", each("[1e200, 0, 0]", `["NaN", 0, 0]`))
    == `"vision[0].matrix[0][0]": must be -1e100 to 1e100`
}

test "a name has to mean one thing" {
  expect mistake(`"name": "D"`, `"name": "C"`) == `colors has "C" twice`
  expect mistake("other", "typical") == `vision has "typical" twice`
  expect mistake(`["D", "A"]`, `["D", "D"]`) == `tell_apart[0] has "D" twice`
  expect mistake(`["D", "A"]`, `["D", "E"]`) == `tell_apart[0] has "E", which isn't in colors`
}

test "an essential group is refused for the same mistakes as any other" {
  (group, message) = each(
    (`["D"]`, `"essential[1]": needs at least two colors`),
    (`["D", "D"]`, `essential[1] has "D" twice`),
    (`["D", "E"]`, `essential[1] has "E", which isn't in colors`),
  )

  expect mistake(sample_groups, "{sample_groups} \"essential\": [[\"A\", \"B\"], {group}],")
    == message
}

test "a design that would check nothing is refused" {
  expect mistake(sample_groups, each("", `"essential": [],`, `"tell_apart": [], "essential": [],`))
    == `"tell_apart": needs at least one group of colors`
  expect mistake(`["D", "A"], ["C", "B", "A"], ["A", "B"]`, "")
    == `"tell_apart": needs at least one group of colors`
  expect mistake(sample.cut_text(`"vision"`).1 else panic("it has vision"), ": [] }")
    == `"vision": needs at least one kind of vision`
}

test "a damaged design is read or refused, and never panics" (position: u16, new_byte: u8?) {
  var source = copy sample.bytes
  at = Int(position) % source.size
  if new_byte is some(byte) { source[at] = byte } else { source.truncate(at) }
  design = parse(source) catch e {
    expect not e.message.is_blank()
    return
  }

  expect design.pairs.size > 0
}
