import random
import ./color { distance }
import ./samples { all_apart, hex, random_color }

fn positions(role: Role, max_change: Distance) -> List<u32> {
  grays = ["#000000", "#909090", "#848484", "#ffffff", "#848484"].map(text => hex(text))
  nearby(role, looks_of(grays), grays.size, max_change).map(near => near.paint)
}

test "nearby paints come nearest first, and then in the range's order" {
  expect positions(Role { name: "A", color: hex("#808080") }, 10) == [2, 4, 1]
}

test "a paint that's exactly as far as is allowed is nearby" {
  black = Role { name: "A", color: hex("#000000") }
  expect positions(black, 100).has(3) and not positions(black, 99.99).has(3)
}

test "a locked color has no replacements" {
  expect positions(Role { name: "A", color: hex("#808080"), locked: true }, 100).is_empty()
}

test "a role's options are its color and then every paint that's near enough" {
  var rng = random.new(1)
  max_change = Distance.units(each(0, 1_500, 10_000, Int.max_value()))
  design = all_apart(["#000000", "#808080", "#ff4000"], max_change: max_change)
  range = List.filled_by(each(0, 1, 63, 64, 700), _ => random_color(edit rng)) + [hex("#808080")]
  found = Candidates(design, range)
  for i, role in design.roles {
    var expected: List<(Int, Size?, Rgb)> = [(0, none, role.color)]
    for paint, paint_color in range {
      change = distance(role.color.look(), paint_color.look())
      if change <= max_change { expected.push((change.units, paint, paint_color)) }
    }

    own = found.options[i]
    expect expected.sorted_by(option => option.0) == List.filled_by(own.count(), k => {
      (Int(own.changes[k]), found.paint(i, k), found.colors[own.candidate(k)])
    })
  }
}
