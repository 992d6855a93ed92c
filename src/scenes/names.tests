// Direction marks, and the other unseen characters that a name may hold.
import json
import sim
import server/scenarios { CommandResult, read_file, run_command, write_file }
import ../main { with_tool }
import ../vision { identity }
import ./exhibits { Exhibit, lobby, one_gray, write_design }
import ./outputs { refusal }

test "names are read without their direction marks" with scenarios {
  with_tool(() => {
    write_file(
      "design.json",
      """
        \{
          "threshold": 10,
          "max_change": 12,
          "colors": [
            \{ "name": "יציאה\\u200f", "color": "#707070", "locked": true },
            \{ "name": "\\u200eShop", "color": "#787878" },
            \{ "name": "قاعة\\u061c 2", "color": "#ffffff" }
          ],
          "tell_apart": [["יציאה", "Shop\\u200f"]],
          "vision": [\{ "name": "typical\\u200e vision", "matrix": [[1, 0, 0], [0, 1, 0], [0, 0, 1]] }]
        }
        """,
    )

    write_file("paints.csv", "name,color\nאפור\u{200f} 3,#969696\n")
    expect run_command("design.json paints.csv") == CommandResult {
      stdout: """
        Checked 1 pair under 1 condition, at a threshold of 10.00.

        1 color is in no group, so not checked:
          قاعة 2

        1 pair fails as designed:
          יציאה / Shop  2.75 apart  under typical vision

        Replace 1 color:
          Shop  #787878 -> #969696  אפור 3  10.04 away
        No other choice of paints within 12.00 does better.

        Every pair then passes.

        """,
    }
  })
}

test "a name with only direction marks and spaces is blank" with scenarios {
  with_tool(() => {
    write_file("design.json", lobby)
    write_file("paints.csv", one_gray + "\u{200f} \u{200e},#a0a0a0\n")
    expect run_command("design.json paints.csv")
      == refusal("paints.csv: name: can't be blank or hold a control character, on line 3")
  })
}

// Returns the result and the preview, where `spelled` gives the text for each use of a name.
fn run_with_names(
  names: [Str; 6],
  is_quoted: Bool,
  note: Str,
  spelled: fn(Str) -> Text,
) -> (CommandResult, Text?) {
  [first, second, third, eye, lamp, paint] = names
  write_design(Exhibit {
    colors: [
      (spelled(first), "#707070!"),
      (spelled(second), "#787878"),
      (spelled(third), "#686868!"),
    ],
    tell_apart: [[spelled(first), spelled(second)]],
    essential: [[spelled(third), spelled(first)]],
    vision: [(spelled(eye), identity)],
    lighting: [(spelled("A"), identity), (spelled(lamp), identity)],
  })

  quote = if is_quoted { "\"" } else { "" }
  write_file("paints.csv", "name,color,note\n{quote}{spelled(paint)}{quote},#969696,{note}\n")
  (run_command("design.json paints.csv --preview map.svg"), read_file("map.svg"))
}

fn with_direction_marks(name: Str) -> Text {
  var marked = "{name}"
  for _ in 0..Sim.below(4) {
    at = marked.first_bytes(Sim.below(marked.size + 1)).size
    marked.insert(at, sim.one_of(["\u{200e}", "\u{200f}", "\u{61c}"]))
  }

  marked
}

test "direction marks in any name change no report, preview or refusal" (is_quoted: Bool)
    with scenarios {
  var names: [Str; 6] = [
    "A",
    "יציאה",
    "قاعة 2",
    "typical",
    "dim light",
    sim.one_of(["אפור", " \tGray "]),
  ]
  if Sim.below(2) == 0 {
    names[Sim.below(6)] = sim.one_of(["A", " A ", "", "  ", "\u{200b}", "\tB", "B\u{202e}"])
  }

  // A doubled quote takes the file off the fast path.
  note = sim.one_of(["", `"5"" tin"`])
  with_tool(() => {
    plain = run_with_names(names, is_quoted, note, name => "{name}")
    expect run_with_names(names, is_quoted, note, name => with_direction_marks(name)) == plain
  })
}

test "other characters that steer text are still refused in a name" with scenarios {
  unseen = each("\u{202a}", "\u{202e}", "\u{2066}", "\u{2069}", "\u{2028}", "\u{85}", "\u{1b}")
  name = "Gray{each("", "\u{200f}")}{unseen} 3"
  with_tool(() => {
    write_file("design.json", lobby.replace(`"Cafe"`, json.quote(name)))
    write_file("paints.csv", one_gray.replace("Gray", name))
    expect run_command("design.json")
      == refusal(`design.json: "colors[3].name": can't be blank or hold a control character`)
    expect run_command("routes.json paints.csv")
      == refusal("paints.csv: name: can't be blank or hold a control character, on line 2")
  })
}

test "a direction mark outside a name is still refused" with scenarios {
  with_tool(() => {
    write_file("design.json", lobby.replace("#787878", "#787878\u{200f}"))
    write_file("paints.csv", one_gray.replace("#969696", "#969696\u{200f}"))
    expect run_command(each("design.json", "routes.json paints.csv")).exit_code == 2
  })
}
