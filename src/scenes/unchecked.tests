// Colors that are in no group.
import server/scenarios { CommandResult, run_command }
import ../main { with_tool }
import ./exhibits { Exhibit, green_museum, green_paints, write_design, write_range }

test "a color in no group is listed, even if every pair passes" with scenarios {
  with_tool(() => {
    write_design(Exhibit {
      colors: [("Floor", "#f4efe6!"), ("Oceans", "#2e86c1"), ("Space", "#2e86c1")],
      tell_apart: [["Floor", "Oceans"]],
    })

    expect run_command(each("design.json", "design.json greens.csv")) == CommandResult {
      stdout: """
        Checked 1 pair under 2 conditions, at a threshold of 10.00.

        1 color is in no group, so not checked:
          Space

        Every pair passes as designed.

        """,
    }
  })
}

test "colors in no group are listed in order, locked or not, and change nothing else"
    with scenarios {
  with_tool(() => {
    write_design(green_museum)
    write_range(green_paints)
    command = each("design.json", "design.json paints.csv")
    plain = run_command(command)
    var wider = green_museum
    wider.colors.insert(0, ("Wall", "#f4efe6!"))
    wider.colors.push(("Cafe", "#20e854"))
    write_design(wider)

    first_line = "Checked 6 pairs under 2 conditions, at a threshold of 10.00.\n\n"
    section = "2 colors are in no group, so not checked:\n  Wall\n  Cafe\n\n"
    rest = plain.stdout.strip_prefix(first_line) else panic("the report starts with that line")
    expect run_command(command)
      == CommandResult { exit_code: 1, stdout: first_line + section + rest }
  })
}
