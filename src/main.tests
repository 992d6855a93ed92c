// These tests run the real main on a simulated machine. The ones here cover its main job and its
// exit codes, and src/scenes/ has a file for each other topic.
import json
import sim
import server/scenarios { CommandResult, read_file, run_command, start_command, write_file }
import ./vision { identity }
import ./scenes/exhibits { Exhibit, greens, lobby, one_gray, routes, write_design }
import ./scenes/outputs { check_of_routes, labels_heading, refusal }

// Runs a scene on a machine that has routes.json and greens.csv.
pub fn with_tool(scene: fn()) {
  scenarios.run(
    main,
    autostart: false,
    files: [("routes.json", routes), ("greens.csv", greens)],
    scene,
  )
}

test "a pair that fails is listed with its condition, and the exit code is 1" with scenarios {
  with_tool(() => {
    expect run_command("routes.json")
      == CommandResult { exit_code: 1, stdout: check_of_routes + labels_heading + "  Green\n" }
  })
}

test "a design that passes exits with 0" with scenarios {
  with_tool(() => {
    write_file("good.json", routes.replace("#00cc00", "#ffffff"))
    expect run_command("good.json") == CommandResult {
      stdout: """
        Checked 3 pairs under 2 conditions, at a threshold of 10.00.

        Every pair passes as designed.

        """,
    }
  })
}

test "a design that's missing or wrong exits with 2" with scenarios {
  with_tool(() => {
    write_file("bad.json", routes.replace("#00cc00", "green"))
    expect run_command("none.json") == refusal("none.json: no such file or folder")
    expect run_command("bad.json")
      == refusal(`bad.json: "colors[1].color": must be a color such as #1a80c4`)
    expect run_command("").exit_code == 2
  })
}

test "a report that can't be written exits with 3" with scenarios {
  with_tool(() => {
    process = start_command("routes.json")
    process.close_output()
    expect process.wait_for_exit(1m) == 3
  })
}

test "a replacement that resolves every pair exits with 0" with scenarios {
  with_tool(() => {
    expect run_command("routes.json greens.csv") == CommandResult {
      stdout: check_of_routes + """

        Replace 1 color:
          Green  #00cc00 -> #00ff00  Lime  14.16 away
        No other choice of paints within 15.00 does better.

        Every pair then passes.

        """,
    }
  })
}

test "a pair that no paint resolves is listed again, and the exit code is 1" with scenarios {
  with_tool(() => {
    write_file("fern.csv", "name,color\nFern,#00c000\n")
    expect run_command("routes.json fern.csv") == CommandResult {
      exit_code: 1,
      stdout: check_of_routes
        + """

          Replace nothing.
          No other choice of paints within 15.00 does better.

          1 pair is left unresolved:
            Red / Green  0.00 apart  under red-green

          """
        + labels_heading
        + "  Green\n",
    }
  })
}

test "a range that's missing or wrong exits with 2" with scenarios {
  with_tool(() => {
    write_file("bad.csv", "name,color\nLime,lime\n")
    expect run_command("routes.json none.csv") == refusal("none.csv: no such file or folder")
    expect run_command("routes.json bad.csv")
      == refusal("bad.csv: color: must be a color such as #1a80c4, on line 2")
  })
}

test "the exit code says which file is at fault, whichever can't be used" with scenarios {
  (path, exit_code) = each(("routes.json", 2), ("greens.csv", 2), ("a.svg", 3))
  with_tool(() => {
    if each(false, true) { write_file("a.svg", "an earlier preview") }
    scenarios.main_host().edit_disk(disk => { disk.denied = [path] })
    expect run_command("routes.json greens.csv --preview a.svg")
      == CommandResult { exit_code, stderr: "exhibit-colors: {path}: access is denied\n" }
  })
}

test "names are read without their direction marks" with scenarios {
  with_tool(() => {
    write_file(
      "design.json",
      """
        \{
          "threshold": 10,
          "max_change": 12,
          "colors": [
            \{ "name": "יציאה\\u200f", "color": "#707070", "locked": true },
            \{ "name": "\\u200eShop", "color": "#787878" },
            \{ "name": "قاعة\\u061c 2", "color": "#ffffff" }
          ],
          "tell_apart": [["יציאה", "Shop\\u200f"]],
          "vision": [\{ "name": "typical\\u200e vision", "matrix": [[1, 0, 0], [0, 1, 0], [0, 0, 1]] }]
        }
        """,
    )

    write_file("paints.csv", "name,color\nאפור\u{200f} 3,#969696\n")
    expect run_command("design.json paints.csv") == CommandResult {
      stdout: """
        Checked 1 pair under 1 condition, at a threshold of 10.00.

        1 color is in no group, so not checked:
          قاعة 2

        1 pair fails as designed:
          יציאה / Shop  2.75 apart  under typical vision

        Replace 1 color:
          Shop  #787878 -> #969696  אפור 3  10.04 away
        No other choice of paints within 12.00 does better.

        Every pair then passes.

        """,
    }
  })
}

test "a name with only direction marks and spaces is blank" with scenarios {
  with_tool(() => {
    write_file("design.json", lobby)
    write_file("paints.csv", one_gray + "\u{200f} \u{200e},#a0a0a0\n")
    expect run_command("design.json paints.csv")
      == refusal("paints.csv: name: can't be blank or hold a control character, on line 3")
  })
}

// Returns the result and the preview, where `spelled` gives the text for each use of a name.
fn run_with_names(
  names: [Str; 6],
  is_quoted: Bool,
  note: Str,
  spelled: fn(Str) -> Text,
) -> (CommandResult, Text?) {
  [first, second, third, eye, lamp, paint] = names
  write_design(Exhibit {
    colors: [
      (spelled(first), "#707070!"),
      (spelled(second), "#787878"),
      (spelled(third), "#686868!"),
    ],
    tell_apart: [[spelled(first), spelled(second)]],
    essential: [[spelled(third), spelled(first)]],
    vision: [(spelled(eye), identity)],
    lighting: [(spelled("A"), identity), (spelled(lamp), identity)],
  })

  quote = if is_quoted { "\"" } else { "" }
  write_file("paints.csv", "name,color,note\n{quote}{spelled(paint)}{quote},#969696,{note}\n")
  (run_command("design.json paints.csv --preview map.svg"), read_file("map.svg"))
}

fn with_marks(name: Str) -> Text {
  var marked = "{name}"
  for _ in 0..Sim.below(4) {
    at = marked.first_bytes(Sim.below(marked.size + 1)).size
    marked.insert(at, sim.one_of(["\u{200e}", "\u{200f}", "\u{61c}"]))
  }

  marked
}

test "direction marks in any name change no report, preview or refusal" (is_quoted: Bool)
    with scenarios {
  var names: [Str; 6] = [
    "A",
    "יציאה",
    "قاعة 2",
    "typical",
    "dim light",
    sim.one_of(["אפור", " \tGray "]),
  ]
  if Sim.below(2) == 0 {
    names[Sim.below(6)] = sim.one_of(["A", " A ", "", "  ", "\u{200b}", "\tB", "B\u{202e}"])
  }

  // A doubled quote takes the file off the fast path.
  note = sim.one_of(["", `"5"" tin"`])
  with_tool(() => {
    plain = run_with_names(names, is_quoted, note, name => "{name}")
    expect run_with_names(names, is_quoted, note, name => with_marks(name)) == plain
  })
}

test "other characters that steer text are still refused in a name" with scenarios {
  unseen = each("\u{202a}", "\u{202e}", "\u{2066}", "\u{2069}", "\u{2028}", "\u{85}", "\u{1b}")
  name = "Gray{each("", "\u{200f}")}{unseen} 3"
  with_tool(() => {
    write_file("design.json", lobby.replace(`"Cafe"`, json.quote(name)))
    write_file("paints.csv", one_gray.replace("Gray", name))
    expect run_command("design.json")
      == refusal(`design.json: "colors[3].name": can't be blank or hold a control character`)
    expect run_command("routes.json paints.csv")
      == refusal("paints.csv: name: can't be blank or hold a control character, on line 2")
  })
}

test "a direction mark outside a name is still refused" with scenarios {
  with_tool(() => {
    write_file("design.json", lobby.replace("#787878", "#787878\u{200f}"))
    write_file("paints.csv", one_gray.replace("#969696", "#969696\u{200f}"))
    expect run_command(each("design.json", "routes.json paints.csv")).exit_code == 2
  })
}
