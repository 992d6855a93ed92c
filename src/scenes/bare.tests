// Bare colors: who takes their labels, and what's said if one has to take its own.
import sim
import server/scenarios { CommandResult, read_file, run_command, write_file }
import ../main { with_tool }
import ./exhibits {
  Exhibit, Groups, crowded_museum, crowded_paints, in_one_group, lobby, one_gray, routes,
  write_design, write_range,
}
import ./outputs { check_of_routes, labels_heading, outline, refusal }

test "a bare color's partner is labeled in the report and the preview, even if it's locked"
    with scenarios {
  with_tool(() => {
    write_design(in_one_group([("Fire exit", "#1e8449!"), ("Museum red", "#c0392b!_")]))
    expect run_command("design.json --preview map.svg") == CommandResult {
      exit_code: 1,
      stdout: """
        Checked 1 pair under 2 conditions, at a threshold of 10.00.

        1 pair fails as designed:
          Fire exit / Museum red  4.96 apart  under deuteranopia

        Give each of these a pattern or a label of its own:
          Fire exit

        """,
    }

    picture = read_file("map.svg") else panic("it's saved")
    expect picture.contains(">1. Fire exit: #1e8449, locked. Needs a pattern or a label<")
    expect picture.contains(">2. Museum red: #c0392b, locked<")

    // Each number heads two columns. A label is also on the key, two conditions and the pair.
    expect picture.count(">1</text>") == 6 and picture.count(">2</text>") == 2
  })
}

test "each of a bare color's partners is labeled, even if that takes more labels" with scenarios {
  with_tool(() => {
    write_design(Exhibit {
      colors: [
        ("Floor", "#d9d2c3!_"),
        ("Shop", "#e8d9a8"),
        ("Cafe", "#c9d6e2"),
        ("Lockers", "#e0c4c0"),
      ],
      tell_apart: [["Floor", "Shop"], ["Floor", "Cafe"], ["Floor", "Lockers"]],
    })

    expect run_command("design.json") == CommandResult {
      exit_code: 1,
      stdout: """
        Checked 3 pairs under 2 conditions, at a threshold of 10.00.

        3 pairs fail as designed:
          Floor / Shop     4.88 apart  under typical vision
          Floor / Cafe     4.29 apart  under deuteranopia
          Floor / Lockers  2.24 apart  under deuteranopia

        Give each of these a pattern or a label of its own:
          Shop
          Cafe
          Lockers

        """,
    }
  })
}

test "beside a bare color, the others keep their preference" with scenarios {
  with_tool(() => {
    write_design(in_one_group([
      ("Coal", "#505050"),
      ("Iron", "#646464_"),
      ("Steam", "#787878"),
      ("Rail", "#8c8c8c"),
      ("Flight", "#a0a0a0"),
    ]))

    expect run_command("design.json") == CommandResult {
      exit_code: 1,
      stdout: """
        Checked 10 pairs under 2 conditions, at a threshold of 10.00.

        4 pairs fail as designed:
          Coal / Iron    7.19 apart  under typical vision
          Iron / Steam   6.95 apart  under typical vision
          Steam / Rail   6.74 apart  under typical vision
          Rail / Flight  6.57 apart  under typical vision

        Give each of these a pattern or a label of its own:
          Coal
          Steam
          Rail

        """,
    }
  })
}

fn with_bare(take exhibit: Exhibit, is_bare: fn(Str) -> Bool) -> Exhibit {
  for edit entry in exhibit.colors {
    if is_bare(entry.0) { entry.1 += "_" }
  }

  exhibit
}

test "a bare color's partner is labeled once the paints are chosen, even if it's essential"
    with scenarios {
  with_tool(() => {
    write_design(with_bare(crowded_museum, name => name == "Rainforest"))
    write_range(crowded_paints)
    expect run_command("design.json paints.csv") == CommandResult {
      exit_code: 4,
      stdout: """
        Checked 6 pairs (3 essential) under 2 conditions, at a threshold of 10.00.

        4 pairs fail as designed:
          Fire exit / Oceans      6.03 apart  under deuteranopia    essential
          Dinosaurs / Oceans      9.05 apart  under typical vision  essential
          Rainforest / Oceans     5.71 apart  under deuteranopia    essential
          Dinosaurs / Rainforest  9.84 apart  under typical vision

        Replace 2 colors:
          Rainforest  #7e8f58 -> #778465  Paint 2  4.29 away
          Oceans      #8d9a81 -> #909d4a  Paint 3  7.18 away
        No other choice of paints within 12.00 does better.

        2 pairs are left unresolved:
          Rainforest / Oceans     9.58 apart  under deuteranopia    essential
          Dinosaurs / Rainforest  6.96 apart  under typical vision

        The replacements make 1 pair worse:
          Dinosaurs / Rainforest  9.84 as designed  6.96 as proposed  already failing

        Give each of these a pattern or a label of its own:
          Dinosaurs
          Oceans

        """,
    }
  })
}

// Returns the exit code, the errors, the report and the preview's outline, without the labels.
fn all_but_labels(command: Str) -> (Int, Text, Text, Text) {
  ran = run_command("{command} --preview map.svg")
  picture = outline("map.svg")
  (
    Int(ran.exit_code),
    ran.stderr,
    ran.stdout.cut_text(labels_heading).0,
    picture.lines().map(line => line.cut_text(". Needs a pattern or a label").0).join("\n"),
  )
}

test "whichever colors are bare, only the labels change" with scenarios {
  with_tool(() => {
    command = each("design.json", "design.json paints.csv")
    write_design(crowded_museum)
    write_range(crowded_paints)
    usual = all_but_labels(command)
    write_design(with_bare(crowded_museum, _ => each(false, true)))
    expect all_but_labels(command) == usual
  })
}

test "bare colors that pass or aren't checked move no label" with scenarios {
  with_tool(() => {
    write_design(Exhibit {
      colors: [
        ("Ceiling", "#ffffff_"),
        ("Floor", "#f4efe6_"),
        ("Oceans", "#2e86c1"),
        ("Space", "#7d5bbe"),
      ],
      tell_apart: [["Floor", "Oceans", "Space"]],
    })

    source = read_file("design.json") else panic("it's saved")
    write_file("design.json", source.replace(`"essential": false }`, `"bare": false }`))
    expect run_command("design.json") == CommandResult {
      exit_code: 1,
      stdout: """
        Checked 3 pairs under 2 conditions, at a threshold of 10.00.

        1 color is in no group, so not checked:
          Ceiling

        1 pair fails as designed:
          Oceans / Space  4.72 apart  under deuteranopia

        Give each of these a pattern or a label of its own:
          Space

        """,
    }
  })
}

test "a bare color may be repainted" with scenarios {
  with_tool(() => {
    write_design(in_one_group([("Dinosaurs", "#d98324"), ("Rainforest", "#6aa84f_")]))
    write_file("paints.csv", "name,color\nFern,#3f8f5a\nMoss,#6fa552\n")
    expect run_command("design.json paints.csv") == CommandResult {
      stdout: """
        Checked 1 pair under 2 conditions, at a threshold of 10.00.

        1 pair fails as designed:
          Dinosaurs / Rainforest  5.44 apart  under deuteranopia

        Replace 1 color:
          Rainforest  #6aa84f -> #3f8f5a  Fern  9.28 away
        No other choice of paints within 12.00 does better.

        Every pair then passes.

        """,
    }
  })
}

test "a bare that isn't true or false exits with 2" with scenarios {
  with_tool(() => {
    write_file("bad.json", routes.replace(`"locked": true`, `"bare": "yes"`))
    expect run_command("bad.json") == refusal(`bad.json: "colors[0].bare": must be true or false`)
  })
}

test "a pair of two bare colors isn't left without a label" with scenarios {
  with_tool(() => {
    write_file("bare.json", routes.replace(`"color"`, `"bare": true, "color"`))
    expect run_command("bare.json") == CommandResult {
      exit_code: 1,
      stdout: check_of_routes + labels_heading + "  Green (bare, but so is Red)\n",
    }
  })
}

test "a bare color that's listed names the bare color that it fails against" with scenarios {
  with_tool(() => {
    write_file("design.json", lobby)
    write_file("paints.csv", one_gray)
    expect run_command("design.json --preview map.svg").exit_code == 1
    expect run_command("design.json paints.csv --preview map.svg") == CommandResult {
      exit_code: 1,
      stdout: """
        Checked 3 pairs under 1 condition, at a threshold of 10.00.

        2 pairs fail as designed:
          Brand / Shop  2.75 apart  under typical vision
          Brand / Cafe  5.54 apart  under typical vision

        Replace 1 color:
          Brand  #787878 -> #969696  Gray  10.04 away
        No other choice of paints within 12.00 does better.

        1 pair is left unresolved:
          Brand / Floor  3.27 apart  under typical vision

        The replacements make 1 pair worse:
          Brand / Floor  13.31 as designed  3.27 as proposed  newly failing

        Give each of these a pattern or a label of its own:
          Brand (bare, but so is Floor)

        """,
    }

    picture = read_file("map.svg") else panic("it's saved")
    expect picture.contains("Gray, #969696. Needs a pattern or a label (bare, but so is Floor)<")
  })
}

test "several bare partners are named in the design's order" with scenarios {
  with_tool(() => {
    write_file(
      "design.json",
      """
        \{
          "threshold": 10,
          "colors": [
            \{ "name": "Floor", "color": "#6c6c6c", "bare": true },
            \{ "name": "Brand", "color": "#787878", "bare": true },
            \{ "name": "Marble", "color": "#848484", "bare": true },
            \{ "name": "Shop", "color": "#7c7c7c", "bare": false }
          ],
          "tell_apart": [["Brand", "Floor"], ["Brand", "Shop"]],
          "essential": [["Brand", "Marble"]],
          "vision": [\{ "name": "typical vision", "matrix": [[1, 0, 0], [0, 1, 0], [0, 0, 1]] }]
        }
        """,
    )

    write_file("empty.svg", "")
    expect run_command("design.json --preview empty.svg") == CommandResult {
      exit_code: 4,
      stdout: """
        Checked 3 pairs (1 essential) under 1 condition, at a threshold of 10.00.

        3 pairs fail as designed:
          Brand / Marble  4.06 apart  under typical vision  essential
          Floor / Brand   4.14 apart  under typical vision
          Brand / Shop    1.36 apart  under typical vision

        Give each of these a pattern or a label of its own:
          Brand (bare, but so are Floor, Marble)
          Shop

        """,
    }

    picture = read_file("empty.svg") else panic("it's saved")
    expect picture.contains("#787878. Needs a pattern or a label (bare, but so are Floor, Marble)<")
    expect picture.contains("#7c7c7c. Needs a pattern or a label<")
  })
}

// These are all one gray, so each of their pairs fails.
test "a listed color has a reason just if it's bare, naming each bare color that it fails against" (
  are_bare: [Bool; 5],
) with scenarios {
  names = ["E", "B", "D", "A", "C"]
  var ordinary: Groups = [[names[0], names[1]]], essential: Groups = []
  for second in 2..5 {
    for first in 0..second {
      group: List<Text> = [names[second], names[first]]
      match Sim.below(4) {
        0 => {}
        1 => essential.push(group)
        else => ordinary.push(group)
      }
    }
  }

  with_tool(() => {
    write_design(Exhibit {
      colors: List.filled_by(5, i => (names[i], if are_bare[i] { "#808080_" } else { "#808080" })),
      tell_apart: ordinary,
      essential,
    })

    (pairs, some(listed)) = run_command("design.json --preview map.svg").stdout
        .cut_text(labels_heading)
      else panic("a pair fails")
    picture = read_file("map.svg") else panic("it's saved")
    bare = names.filter(name => names.find(name) is some(i) and are_bare[i])
    for line in listed.lines() {
      name = line[2..3]
      partners = bare.filter(other => {
        pairs.contains("{name} / {other}") or pairs.contains("{other} / {name}")
      })

      verb = if partners.size == 1 { "is" } else { "are" }
      reason = if bare.has(name) { " (bare, but so {verb} {partners.join(", ")})" } else { "" }
      expect line == "  {name}{reason}"
      expect picture.contains(". {name}: #808080. Needs a pattern or a label{reason}<")
    }

    expect picture.count("(bare") == listed.count("(bare")
  })
}
