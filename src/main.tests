// These tests run the real main on a simulated machine. The ones here cover its main job and its
// exit codes, and src/scenes/ has a file for each other topic.
import server/scenarios { CommandResult, run_command, start_command, write_file }
import ./scenes/exhibits { greens, routes }
import ./scenes/outputs { check_of_routes, labels_heading, refusal }

// Runs a scene on a machine that has routes.json and greens.csv.
pub fn with_tool(scene: fn()) {
  scenarios.run(
    main,
    autostart: false,
    files: [("routes.json", routes), ("greens.csv", greens)],
    scene,
  )
}

test "a pair that fails is listed with its condition, and the exit code is 1" with scenarios {
  with_tool(() => {
    expect run_command("routes.json")
      == CommandResult { exit_code: 1, stdout: check_of_routes + labels_heading + "  Green\n" }
  })
}

test "a design that passes exits with 0" with scenarios {
  with_tool(() => {
    write_file("good.json", routes.replace("#00cc00", "#ffffff"))
    expect run_command("good.json") == CommandResult {
      stdout: """
        Checked 3 pairs under 2 conditions, at a threshold of 10.00.

        Every pair passes as designed.

        """,
    }
  })
}

test "a design that's missing or wrong exits with 2" with scenarios {
  with_tool(() => {
    write_file("bad.json", routes.replace("#00cc00", "green"))
    expect run_command("none.json") == refusal("none.json: no such file or folder")
    expect run_command("bad.json")
      == refusal(`bad.json: "colors[1].color": must be a color such as #1a80c4`)
    expect run_command("").exit_code == 2
  })
}

test "a report that can't be written exits with 3" with scenarios {
  with_tool(() => {
    process = start_command("routes.json")
    process.close_output()
    expect process.wait_for_exit(1m) == 3
  })
}

test "a replacement that resolves every pair exits with 0" with scenarios {
  with_tool(() => {
    expect run_command("routes.json greens.csv") == CommandResult {
      stdout: check_of_routes + """

        Replace 1 color:
          Green  #00cc00 -> #00ff00  Lime  14.16 away
        No other choice of paints within 15.00 does better.

        Every pair then passes.

        """,
    }
  })
}

test "a pair that no paint resolves is listed again, and the exit code is 1" with scenarios {
  with_tool(() => {
    write_file("fern.csv", "name,color\nFern,#00c000\n")
    expect run_command("routes.json fern.csv") == CommandResult {
      exit_code: 1,
      stdout: check_of_routes
        + """

          Replace nothing.
          No other choice of paints within 15.00 does better.

          1 pair is left unresolved:
            Red / Green  0.00 apart  under red-green

          """
        + labels_heading
        + "  Green\n",
    }
  })
}

test "a range that's missing or wrong exits with 2" with scenarios {
  with_tool(() => {
    write_file("bad.csv", "name,color\nLime,lime\n")
    expect run_command("routes.json none.csv") == refusal("none.csv: no such file or folder")
    expect run_command("routes.json bad.csv")
      == refusal("bad.csv: color: must be a color such as #1a80c4, on line 2")
  })
}

test "the exit code says which file is at fault, whichever can't be used" with scenarios {
  (path, exit_code) = each(("routes.json", 2), ("greens.csv", 2), ("a.svg", 3))
  with_tool(() => {
    if each(false, true) { write_file("a.svg", "an earlier preview") }
    scenarios.main_host().edit_disk(disk => { disk.denied = [path] })
    expect run_command("routes.json greens.csv --preview a.svg")
      == CommandResult { exit_code, stderr: "exhibit-colors: {path}: access is denied\n" }
  })
}
