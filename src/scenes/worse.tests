// Pairs that a proposal brings closer.
import server/scenarios { CommandResult, run_command }
import ../main { with_tool }
import ./exhibits { green_museum, green_paints, museum, write_design, write_range }

test "a pair that's given up is listed as newly failing" with scenarios {
  with_tool(() => {
    write_design(green_museum)
    write_range(green_paints)
    expect run_command("design.json paints.csv") == CommandResult {
      exit_code: 1,
      stdout: """
        Checked 6 pairs under 2 conditions, at a threshold of 10.00.

        3 pairs fail as designed:
          Dinosaurs / Rainforest  4.71 apart  under deuteranopia
          Dinosaurs / Oceans      8.99 apart  under deuteranopia
          Rainforest / Oceans     9.25 apart  under deuteranopia

        Replace 1 color:
          Rainforest  #1fbd79 -> #85bb31  Paint 1  8.70 away
        No other choice of paints within 12.00 does better.

        2 pairs are left unresolved:
          Fire exit / Rainforest  8.24 apart  under deuteranopia
          Dinosaurs / Oceans      8.99 apart  under deuteranopia

        The replacements make 1 pair worse:
          Fire exit / Rainforest  13.08 as designed  8.24 as proposed  newly failing

        Give each of these a pattern or a label of its own:
          Rainforest
          Oceans

        """,
    }
  })
}

test "newly failing pairs come before those that were already failing" with scenarios {
  with_tool(() => {
    write_design(museum(["#677b42!", "#83dc85", "#69926e", "#98be3c", "#7a9855"]))
    write_range(["#2ab35e", "#35801d"])
    expect run_command("design.json paints.csv") == CommandResult {
      exit_code: 1,
      stdout: """
        Checked 10 pairs under 2 conditions, at a threshold of 10.00.

        4 pairs fail as designed:
          Fire exit / Rainforest  7.25 apart  under deuteranopia
          Fire exit / Space       8.82 apart  under deuteranopia
          Dinosaurs / Oceans      8.15 apart  under deuteranopia
          Rainforest / Space      4.51 apart  under typical vision

        Replace 3 colors:
          Rainforest  #69926e -> #35801d  Paint 2  12.00 away
          Oceans      #98be3c -> #2ab35e  Paint 1  10.49 away
          Space       #7a9855 -> #2ab35e  Paint 1   9.21 away
        No other choice of paints within 12.00 does better.

        2 pairs are left unresolved:
          Fire exit / Rainforest  3.23 apart  under deuteranopia
          Oceans / Space          0.00 apart  under typical vision

        The replacements make 2 pairs worse:
          Oceans / Space          12.29 as designed  0.00 as proposed  newly failing
          Fire exit / Rainforest   7.25 as designed  3.23 as proposed  already failing

        Give each of these a pattern or a label of its own:
          Rainforest
          Space

        """,
    }
  })
}

test "a pair is worse even if another condition was its closest as designed" with scenarios {
  with_tool(() => {
    write_design(museum(["#548a38!", "#68537d", "#307a67", "#694950"]))
    write_range(["#5b8677", "#252f53"])
    expect run_command("design.json paints.csv") == CommandResult {
      exit_code: 1,
      stdout: """
        Checked 6 pairs under 2 conditions, at a threshold of 10.00.

        4 pairs fail as designed:
          Fire exit / Rainforest  9.44 apart  under typical vision
          Dinosaurs / Rainforest  7.58 apart  under deuteranopia
          Dinosaurs / Oceans      6.92 apart  under deuteranopia
          Rainforest / Oceans     8.11 apart  under deuteranopia

        Replace 1 color:
          Rainforest  #307a67 -> #5b8677  Paint 1  6.26 away
        No other choice of paints within 12.00 does better.

        2 pairs are left unresolved:
          Fire exit / Rainforest  7.79 apart  under deuteranopia
          Dinosaurs / Oceans      6.92 apart  under deuteranopia

        The replacements make 1 pair worse:
          Fire exit / Rainforest  9.44 as designed  7.79 as proposed  already failing

        Give each of these a pattern or a label of its own:
          Rainforest
          Oceans

        """,
    }
  })
}

test "a failing pair that's no closer than as designed isn't listed as worse" with scenarios {
  with_tool(() => {
    write_design(museum(["#603779!", "#9788db", "#3045b0", "#733f97"]))
    write_range(["#991b80", "#3d40b3"])
    expect run_command("design.json paints.csv") == CommandResult {
      exit_code: 1,
      stdout: """
        Checked 6 pairs under 2 conditions, at a threshold of 10.00.

        3 pairs fail as designed:
          Fire exit / Rainforest  9.35 apart  under deuteranopia
          Fire exit / Oceans      5.83 apart  under deuteranopia
          Rainforest / Oceans     6.86 apart  under deuteranopia

        Replace 1 color:
          Oceans  #733f97 -> #991b80  Paint 1  9.35 away
        No other choice of paints within 12.00 does better.

        2 pairs are left unresolved:
          Fire exit / Rainforest  9.35 apart  under deuteranopia
          Fire exit / Oceans      7.09 apart  under deuteranopia

        Give each of these a pattern or a label of its own:
          Fire exit

        """,
    }
  })
}
