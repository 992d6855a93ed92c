// What a design's lights and limits mean, and which spellings of the two files are accepted.
import server/scenarios { CommandResult, run_command, write_file }
import ../main { with_tool }
import ../vision { Matrix, identity }
import ./exhibits { Exhibit, deuteranopia, in_one_group, routes, typical_vision, write_design }
import ./outputs { refusal }

const protanopia: (Text, Matrix) = (
  "protanopia",
  [
    [0.152286, 1.052583, -0.204868],
    [0.114503, 0.786281, 0.099216],
    [-0.003882, -0.048116, 1.051998],
  ],
)

const tritanopia: (Text, Matrix) = (
  "tritanopia",
  [[1.255528, -0.076749, -0.178779], [-0.078411, 0.930809, 0.147602], [0.004733, 0.691367, 0.3039]],
)

const dim_warm_light: (Text, Matrix) =
  ("dim warm light", [[0.7, 0.0, 0.0], [0.0, 0.6, 0.0], [0.0, 0.0, 0.42]])

fn magenta_and_blue(lighting: List<(Text, Matrix)>) -> Exhibit {
  Exhibit {
    ..in_one_group([("Space", "#f212cc"), ("Oceans", "#061ae8")]),
    vision: [typical_vision, protanopia, deuteranopia, tritanopia],
    lighting,
  }
}

test "neutral light is checked only if it's listed" with scenarios {
  with_tool(() => {
    write_design(magenta_and_blue([dim_warm_light]))
    expect run_command("design.json") == CommandResult {
      stdout: """
        Checked 1 pair under 4 conditions, at a threshold of 10.00.

        Every pair passes as designed.

        """,
    }

    write_design(magenta_and_blue([dim_warm_light, ("daylight", identity)]))
    expect run_command("design.json") == CommandResult {
      exit_code: 1,
      stdout: """
        Checked 1 pair under 8 conditions, at a threshold of 10.00.

        1 pair fails as designed:
          Space / Oceans  8.89 apart  under protanopia in daylight

        Give each of these a pattern or a label of its own:
          Oceans

        """,
    }
  })
}

// The gray #6c6c6c is 11.48 from Floor, and 10.00 from Shop, which is the default `max_change`.
fn two_grays(threshold: F64) -> Exhibit {
  Exhibit {
    ..in_one_group([("Floor", "#4c4c4c!"), ("Shop", "#505050")]),
    threshold,
    max_change: none,
    vision: [typical_vision],
  }
}

const edge_grays = "name,color\nToo near,#6b6b6b\nJust right,#6c6c6c\n"

test "a paint may be exactly at the threshold and at max_change" with scenarios {
  with_tool(() => {
    write_design(two_grays(11.48))
    write_file("paints.csv", edge_grays)
    expect run_command("design.json paints.csv") == CommandResult {
      stdout: """
        Checked 1 pair under 1 condition, at a threshold of 11.48.

        1 pair fails as designed:
          Floor / Shop  1.48 apart  under typical vision

        Replace 1 color:
          Shop  #505050 -> #6c6c6c  Just right  10.00 away
        No other choice of paints within 10.00 does better.

        Every pair then passes.

        """,
    }
  })
}

test "a paint that's just under the threshold, or just past max_change, isn't used" with scenarios {
  with_tool(() => {
    write_design(two_grays(11.49))
    write_file("paints.csv", edge_grays + "Too far,#6d6d6d\n")
    expect run_command("design.json paints.csv") == CommandResult {
      exit_code: 1,
      stdout: """
        Checked 1 pair under 1 condition, at a threshold of 11.49.

        1 pair fails as designed:
          Floor / Shop  1.48 apart  under typical vision

        Replace nothing.
        No other choice of paints within 10.00 does better.

        1 pair is left unresolved:
          Floor / Shop  1.48 apart  under typical vision

        Give each of these a pattern or a label of its own:
          Shop

        """,
    }
  })
}

test "a spreadsheet's export is read, and its earlier paint of one color is proposed"
    with scenarios {
  with_tool(() => {
    write_design(Exhibit {
      colors: [("Floor", "#707070!"), ("Shop", "#787878"), ("Cafe", "#7C7C7C")],
      tell_apart: [["Floor", "Shop"], ["Floor", "Cafe"]],
      vision: [typical_vision],
    })

    write_file(
      "paints.csv",
      "\u{feff}color,price,name\r\n#F0F0F0,12, Chalk\r\n"
        + " #9A9A9A ,9,\"Slate, 5\"\" tin\"\r\n#9a9a9a,7,Slate again\r\n",
    )

    expect run_command("design.json paints.csv") == CommandResult {
      stdout: """
        Checked 2 pairs under 1 condition, at a threshold of 10.00.

        2 pairs fail as designed:
          Floor / Shop  2.75 apart  under typical vision
          Floor / Cafe  4.11 apart  under typical vision

        Replace 2 colors:
          Shop  #787878 -> #9a9a9a  Slate, 5" tin  11.35 away
          Cafe  #7c7c7c -> #9a9a9a  Slate, 5" tin   9.99 away
        No other choice of paints within 12.00 does better.

        Every pair then passes.

        """,
    }
  })
}

test "a misspelled lock exits with 2" with scenarios {
  with_tool(() => {
    write_file("bad.json", routes.replace(`"locked"`, `"lock"`))
    expect run_command("bad.json") == refusal(
      `bad.json: "colors[0]": line 5: the name at column 42 isn't allowed here. Did you mean locked?`
    )
  })
}

test "a range with two columns for the color exits with 2" with scenarios {
  with_tool(() => {
    write_file("bad.csv", "name,color,color\nSlate,#9a9a9a,#969696\n")
    expect run_command("routes.json bad.csv")
      == refusal("bad.csv: color: two columns have this name")
  })
}
