// Essential pairs: how they're shown, and how they change the proposal.
import server/scenarios { CommandResult, run_command }
import ../main { with_tool }
import ./exhibits {
  Exhibit, Groups, crowded_museum, crowded_paints, green_paints, in_one_group, museum, write_design,
  write_range,
}
import ./outputs { outline, refusal }

fn signs(essential: Groups) -> Exhibit {
  Exhibit {
    colors: [
      ("Dinosaurs", "#d98324"),
      ("Rainforest", "#6aa84f"),
      ("First aid", "#f4efe6*"),
      ("Oceans", "#2e86c1"),
      ("Fire exit", "#1e8449!"),
      ("No entry", "#c0392b!"),
    ],
    tell_apart: [["Dinosaurs", "Rainforest", "Oceans"], ["Oceans", "Fire exit"]],
    essential,
  }
}

fn unresolved_captions() -> List<Text> {
  outline("map.svg")
    .lines()
    .filter(line => line.contains(" apart under "))
    .map(line => "{(line.cut_last(')').1 else panic("a row has swatches")).trim()}")
}

test "essential pairs are counted, called essential and listed first, and one that fails exits with 4"
    with scenarios {
  with_tool(() => {
    write_design(signs([
      ["No entry", "Fire exit"],
      ["Fire exit", "Oceans"],
      ["Fire exit", "No entry"],
    ]))
    expect run_command("design.json --preview map.svg") == CommandResult {
      exit_code: 4,
      stdout: """
        Checked 5 pairs (2 essential) under 2 conditions, at a threshold of 10.00.

        1 color is in no group, so not checked:
          First aid

        2 pairs fail as designed:
          Fire exit / No entry    4.96 apart  under deuteranopia  essential
          Dinosaurs / Rainforest  5.44 apart  under deuteranopia

        Give each of these a pattern or a label of its own:
          Rainforest
          No entry

        """,
    }

    expect unresolved_captions() == [
      "Fire exit / No entry: 4.96 apart under deuteranopia. Essential",
      "Dinosaurs / Rainforest: 5.44 apart under deuteranopia",
    ]
  })
}

test "the count of essential pairs is written as the others are" with scenarios {
  with_tool(() => {
    write_design(in_one_group(List.filled_by(50, i => ("Route {i}", "#808080*"))))
    expect run_command("design.json").stdout.starts_with("Checked 1,225 pairs (1,225 essential) ")
  })
}

test "the exit code is 1 if only other pairs fail" with scenarios {
  with_tool(() => {
    write_design(signs([["Fire exit", "Oceans"]]))
    expect run_command("design.json").exit_code == 1
  })
}

test "2 and 3 keep their meanings where an essential pair fails" with scenarios {
  with_tool(() => {
    write_design(signs([["Fire exit", "No Entry"]]))
    expect run_command("design.json")
      == refusal(`design.json: essential[0] has "No Entry", which isn't in colors`)
    write_design(signs([["Fire exit", "No entry"]]))
    expect run_command("design.json --preview none/a.svg").exit_code == 3
  })
}

test "a pair with an essential color isn't given up to resolve others" with scenarios {
  with_tool(() => {
    write_design(museum(["#20e854!*", "#3fab82", "#1fbd79", "#80932e"]))
    write_range(green_paints)
    expect run_command("design.json paints.csv") == CommandResult {
      exit_code: 1,
      stdout: """
        Checked 6 pairs (3 essential) under 2 conditions, at a threshold of 10.00.

        3 pairs fail as designed:
          Dinosaurs / Rainforest  4.71 apart  under deuteranopia
          Dinosaurs / Oceans      8.99 apart  under deuteranopia
          Rainforest / Oceans     9.25 apart  under deuteranopia

        Replace nothing.
        No other choice of paints within 12.00 does better.

        3 pairs are left unresolved:
          Dinosaurs / Rainforest  4.71 apart  under deuteranopia
          Dinosaurs / Oceans      8.99 apart  under deuteranopia
          Rainforest / Oceans     9.25 apart  under deuteranopia

        Give each of these a pattern or a label of its own:
          Rainforest
          Oceans

        """,
    }
  })
}

test "an essential pair is mended first, even if more pairs then fail" with scenarios {
  with_tool(() => {
    write_design(Exhibit {
      ..museum(["#16d290!", "#16a727", "#19ca6c", "#1b9084"]),
      essential: [["Rainforest", "Fire exit"]],
    })

    write_range(["#2ec783", "#02ae76", "#22d844"])
    expect run_command("design.json paints.csv") == CommandResult {
      exit_code: 1,
      stdout: """
        Checked 6 pairs (1 essential) under 2 conditions, at a threshold of 10.00.

        1 pair fails as designed:
          Fire exit / Rainforest  4.23 apart  under deuteranopia  essential

        Replace 1 color:
          Rainforest  #19ca6c -> #02ae76  Paint 2  8.82 away
        No other choice of paints within 12.00 does better.

        2 pairs are left unresolved:
          Dinosaurs / Rainforest  7.52 apart  under deuteranopia
          Rainforest / Oceans     9.21 apart  under deuteranopia

        The replacements make 2 pairs worse:
          Dinosaurs / Rainforest  10.60 as designed  7.52 as proposed  newly failing
          Rainforest / Oceans     17.66 as designed  9.21 as proposed  newly failing

        Give each of these a pattern or a label of its own:
          Rainforest

        """,
    }
  })
}

test "the fewest essential pairs are left unresolved, and they're listed first" with scenarios {
  with_tool(() => {
    write_design(crowded_museum)
    write_range(crowded_paints)
    expect run_command("design.json paints.csv --preview map.svg") == CommandResult {
      exit_code: 4,
      stdout: """
        Checked 6 pairs (3 essential) under 2 conditions, at a threshold of 10.00.

        4 pairs fail as designed:
          Fire exit / Oceans      6.03 apart  under deuteranopia    essential
          Dinosaurs / Oceans      9.05 apart  under typical vision  essential
          Rainforest / Oceans     5.71 apart  under deuteranopia    essential
          Dinosaurs / Rainforest  9.84 apart  under typical vision

        Replace 2 colors:
          Rainforest  #7e8f58 -> #778465  Paint 2  4.29 away
          Oceans      #8d9a81 -> #909d4a  Paint 3  7.18 away
        No other choice of paints within 12.00 does better.

        2 pairs are left unresolved:
          Rainforest / Oceans     9.58 apart  under deuteranopia    essential
          Dinosaurs / Rainforest  6.96 apart  under typical vision

        The replacements make 1 pair worse:
          Dinosaurs / Rainforest  9.84 as designed  6.96 as proposed  already failing

        Give each of these a pattern or a label of its own:
          Rainforest

        """,
    }

    expect unresolved_captions() == [
      "Rainforest / Oceans: 9.58 apart under deuteranopia. Essential",
      "Dinosaurs / Rainforest: 6.96 apart under typical vision. It was 9.84 as designed",
    ]
  })
}

test "an essential pair isn't given up even to resolve other essential pairs" with scenarios {
  with_tool(() => {
    write_design(Exhibit {
      ..museum(["#2a8426!", "#37e11f", "#18a506", "#46a459"]),
      tell_apart: none,
      essential: [["Fire exit", "Dinosaurs", "Rainforest", "Oceans"]],
    })

    write_range(["#497f36", "#50cb27"])
    expect run_command("design.json paints.csv") == CommandResult {
      exit_code: 4,
      stdout: """
        Checked 6 pairs (6 essential) under 2 conditions, at a threshold of 10.00.

        2 pairs fail as designed:
          Fire exit / Rainforest  9.37 apart  under deuteranopia  essential
          Rainforest / Oceans     5.31 apart  under deuteranopia  essential

        Replace nothing.
        No other choice of paints within 12.00 does better.

        2 pairs are left unresolved:
          Fire exit / Rainforest  9.37 apart  under deuteranopia  essential
          Rainforest / Oceans     5.31 apart  under deuteranopia  essential

        Give each of these a pattern or a label of its own:
          Rainforest

        """,
    }
  })
}

test "a color is repainted just to keep a failing essential pair as far apart" with scenarios {
  with_tool(() => {
    write_design(Exhibit {
      ..museum(["#42556c!", "#398c46", "#44745c", "#30bb7a"]),
      essential: [["Dinosaurs", "Rainforest"]],
    })

    write_range(["#55bb32", "#349248", "#197736"])
    expect run_command("design.json paints.csv") == CommandResult {
      exit_code: 4,
      stdout: """
        Checked 6 pairs (1 essential) under 2 conditions, at a threshold of 10.00.

        2 pairs fail as designed:
          Dinosaurs / Rainforest  7.46 apart  under deuteranopia  essential
          Fire exit / Rainforest  9.94 apart  under deuteranopia

        Replace 2 colors:
          Dinosaurs   #398c46 -> #349248  Paint 2  1.74 away
          Rainforest  #44745c -> #197736  Paint 3  7.00 away
        No other choice of paints within 12.00 does better.

        1 pair is left unresolved:
          Dinosaurs / Rainforest  8.59 apart  under deuteranopia  essential

        Give each of these a pattern or a label of its own:
          Rainforest

        """,
    }
  })
}

test "an essential pair that passes may come closer, and needn't be in tell_apart" with scenarios {
  with_tool(() => {
    write_design(Exhibit {
      ..museum(["#20ab21!", "#39555f", "#005e2c"]),
      tell_apart: [["Dinosaurs", "Rainforest"]],
      essential: [["Fire exit", "Dinosaurs"]],
    })

    write_range(["#3b7c6e", "#01945b"])
    expect run_command("design.json paints.csv") == CommandResult {
      stdout: """
        Checked 2 pairs (1 essential) under 2 conditions, at a threshold of 10.00.

        1 pair fails as designed:
          Dinosaurs / Rainforest  7.46 apart  under deuteranopia

        Replace 1 color:
          Dinosaurs  #39555f -> #3b7c6e  Paint 1  11.95 away
        No other choice of paints within 12.00 does better.

        Every pair then passes.

        """,
    }
  })
}
