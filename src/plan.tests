import ./samples { all_apart, hex }

fn range_of(colors: [Str]) -> List<Paint> { colors.map(text => Paint(text, hex(text))) }

fn proposed(design: Design, range: [Str]) -> Text {
  propose(design, range_of(range)).colors.map(each_color => "{each_color}").join(" ")
}

const grays = ["#505050", "#707070", "#909090", "#b0b0b0", "#c0c0c0"]

test "the nearest paint that resolves a pair is proposed" {
  expect proposed(all_apart(["#808080!", "#888888"]), grays) == "#808080 #b0b0b0"
}

test "a design that passes is left alone, even if its colors are in the range" {
  plan = propose(all_apart(["#505050", "#b1b1b1"]), range_of(grays))
  expect plan.replacements.all(replacement => replacement is none) and plan.unresolved.is_empty()
}

test "two locked colors that clash are left unresolved" {
  plan = propose(all_apart(["#808080!", "#888888!"]), range_of(grays))
  expect plan.colors == [hex("#808080"), hex("#888888")] and plan.unresolved.size == 1
}

test "a paint that's too far away isn't used" {
  expect proposed(all_apart(["#808080!", "#888888"], max_change: 5), grays) == "#808080 #888888"
}
