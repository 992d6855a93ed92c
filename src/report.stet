// The text that the command prints.
import unicode
import ./design { Design }
import ./verdict { Unresolved }

// Says which pairs fail with the design's own colors.
pub fn of_design(design: Design, failing: [Unresolved]) -> Text {
  checked = "Checked {design.pairs.size.with_noun("pair", "pairs")} under {design.conditions.size.with_noun("condition", "conditions")}"
  heading = "{checked}, at a threshold of {design.threshold}.\n\n"
  if failing.is_empty() { return heading + "Every pair passes as designed.\n" }
  heading
    + "{failing.size.with_noun("pair fails", "pairs fail")} as designed:\n"
    + pair_table(design, failing)
}

fn pair_table(design: Design, pairs: [Unresolved]) -> Text {
  indented_table(
    pairs.map(listed => [
      "{design.roles[listed.pair.first].name} / {design.roles[listed.pair.second].name}",
      "{listed.closest.distance} apart",
      "under {design.conditions[listed.closest.condition].name}",
    ]),
    [:left, :right],
  )
}

fn indented_table(rows: [List<Text>], alignments: [unicode.Align]) -> Text {
  unicode.format_table(rows, alignments).lines().map(line => "  {line}\n").join("")
}
