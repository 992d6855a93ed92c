// The text that the command prints.
import unicode
import ./design { Design }
import ./labels
import ./plan { Plan }
import ./verdict { Unresolved }

// Says what was checked and what wasn't, and which pairs fail with the design's own colors.
pub fn of_design(design: Design, failing: [Unresolved]) -> Text {
  var pairs = design.pairs.size.with_noun("pair", "pairs")
  if design.essential.size > 0 {
    pairs += " ({design.essential.size.with_commas()} essential)"
  }

  conditions = design.conditions.size.with_noun("condition", "conditions")
  heading = "Checked {pairs} under {conditions}, at a threshold of {design.threshold}.\n\n"
    + unchecked_colors(design)
  if failing.is_empty() { return heading + "Every pair passes as designed.\n" }
  pairs_fail = failing.size.with_noun("pair fails", "pairs fail")
  heading + "{pairs_fail} as designed:\n" + pair_table(design, failing)
}

fn unchecked_colors(design: Design) -> Text {
  lines = design.unchecked().map(i => "  {design.roles[i].name}\n")
  if lines.is_empty() { return "" }
  colors_are = lines.size.with_noun("color is", "colors are")
  "{colors_are} in no group, so not checked:\n" + lines.join("") + "\n"
}

// Says what to repaint, which pairs fail even then, and which of those it makes worse.
pub fn of_plan(design: Design, plan: Plan) -> Text {
  search_note = if plan.is_best {
    "No other choice of paints within {design.max_change} does better.\n"
  } else {
    "The search stopped at its limit, so a higher --effort may do better.\n"
  }

  replacement_table(design, plan)
    + search_note
    + "\n"
    + remaining_pairs(design, plan.unresolved)
    + worse_pairs(design, plan.unresolved)
}

fn replacement_table(design: Design, plan: Plan) -> Text {
  var rows = List<List<Text>>()
  for i, role in design.roles {
    replacement = plan.replacements[i] else continue
    rows.push([
      Text(role.name),
      "{role.color} -> {plan.colors[i]}",
      replacement.name,
      "{replacement.change} away",
    ])
  }

  if rows.is_empty() { return "Replace nothing.\n" }

  colors = rows.size.with_noun("color", "colors")
  "Replace {colors}:\n" + indented_table(rows, [:left, :left, :left, :right])
}

fn remaining_pairs(design: Design, unresolved: [Unresolved]) -> Text {
  if unresolved.is_empty() { return "Every pair then passes.\n" }
  pairs_are = unresolved.size.with_noun("pair is", "pairs are")
  "{pairs_are} left unresolved:\n" + pair_table(design, unresolved)
}

fn worse_pairs(design: Design, unresolved: [Unresolved]) -> Text {
  rows: List<List<Text>> = verdict.made_worse(design.threshold, unresolved).map(listed => [
    design.name_of(listed.pair),
    "{listed.as_designed} as designed",
    "{listed.closest.distance} as proposed",
    if listed.is_newly_failing(design.threshold) { "newly failing" } else { "already failing" },
  ])

  if rows.is_empty() { return "" }
  pairs = rows.size.with_noun("pair", "pairs")
  "\nThe replacements make {pairs} worse:\n" + indented_table(rows, [:left, :right, :right])
}

// Says where a pattern or a label is needed, if it is anywhere.
pub fn of_labels(design: Design, unresolved: [Unresolved]) -> Text {
  if unresolved.is_empty() { return "" }
  var text = "\nGive each of these a pattern or a label of its own:\n"
  for i, needed in labels.of_roles(design.roles, unresolved) {
    if needed is some(label) { text += "  {design.roles[i].name}{label.reason}\n" }
  }

  text
}

fn pair_table(design: Design, pairs: [Unresolved]) -> Text {
  rows = pairs.map(listed => {
    var row: List<Text> = [
      design.name_of(listed.pair),
      "{listed.closest.distance} apart",
      "under {design.conditions[listed.closest.condition].name}",
    ]

    if design.essential.has(listed.pair) { row.push("essential") }
    row
  })

  indented_table(rows, [:left, :right])
}

fn indented_table(rows: [List<Text>], alignments: [unicode.Align]) -> Text {
  unicode.format_table(rows, alignments).lines().map(line => "  {line}\n").join("")
}
