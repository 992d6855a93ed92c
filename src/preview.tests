import ./design { Role }
import ./paints { Range }
import ./samples { all_apart, hex }

fn drawn(design: Design, paint: Str) -> Text {
  var range = Range()
  range.add("Cloud", hex(paint))
  draw(design, plan.propose(design, range, 1_000_000))
}

test "each color is drawn as each condition shows it, before and after" {
  picture = drawn(all_apart(["#cc0000!", "#00cc00"]), "#00ff00")
  expect picture.contains("1. A: #cc0000, locked<")
  expect picture.contains("2. B: #00cc00 becomes Cloud, #00ff00<")

  // Under red-green, A and the old B are one olive, and the new B is a lighter one.
  expect picture.count("rgb(149,149,0)") == 3 and picture.count("rgb(188,188,0)") == 1
  expect not picture.contains("Unresolved") and not picture.contains("Needs a pattern")
}

test "an unresolved pair is drawn under the condition that defeats it, with a label" {
  picture = drawn(all_apart(["#cc0000!", "#00cc00"]), "#ffffff")
  expect picture.contains("2. B: #00cc00. Needs a pattern or a label<")
  unresolved = picture.cut_text("Unresolved").1 else panic("the picture has that heading")
  expect unresolved.count("rgb(149,149,0)") == 2 and unresolved.count(">2</text>") == 1
  expect unresolved.contains("A / B: 0.00 apart under red-green<")
}

test "a name can't add markup" {
  var design = all_apart(["#cc0000", "#00cc00"])
  design.roles[0] = Role { name: "<script>&", color: hex("#cc0000") }
  picture = drawn(design, "#ffffff")
  expect picture.contains("&lt;script&gt;&amp;") and not picture.contains("<script>")
}

test "a preview is known as earlier releases knew it" {
  expect opening == "<svg " and title_line == "<title>Exhibit colors</title>"
}
