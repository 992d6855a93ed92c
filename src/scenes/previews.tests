// What a preview shows, and which files it may replace. test/previews.py tries links and pipes.
import file_details
import sim
import server/scenarios { CommandResult, read_file, read_file_bytes, run_command, write_file }
import ../main { with_tool }
import ./exhibits {
  Exhibit, green_museum, green_paints, greens, lobby, one_gray, routes, write_design, write_range,
}
import ./outputs { outline, refusal }

test "a preview is saved, and the report is the same" with scenarios {
  with_tool(() => {
    expect run_command("routes.json greens.csv --preview a.svg")
      == run_command("routes.json greens.csv")
    expect read_file("a.svg") is some(picture) and picture.contains("becomes Lime, #00ff00")
  })
}

test "the preview shows the colors that were judged" with scenarios {
  with_tool(() => {
    write_design(green_museum)
    write_range(green_paints)
    expect run_command("design.json paints.csv --preview map.svg").exit_code == 1
    expect outline("map.svg") == """
      Colors, as designed and as proposed
      (32,232,84) (32,232,84) 1. Fire exit: #20e854, locked
      (63,171,130) (63,171,130) 2. Dinosaurs: #3fab82
      (31,189,121) (133,187,49) 3. Rainforest: #1fbd79 becomes Paint 1, #85bb31. Needs a pattern or a label
      (128,147,46) (128,147,46) 4. Oceans: #80932e. Needs a pattern or a label
      As designed
      (32,232,84) (63,171,130) (31,189,121) (128,147,46) typical vision
      (215,196,97) (153,149,133) (170,161,126) (154,139,54) deuteranopia
      As proposed
      (32,232,84) (63,171,130) (133,187,49) (128,147,46) typical vision
      (215,196,97) (153,149,133) (189,170,62) (154,139,54) deuteranopia
      Unresolved, at a threshold of 10.00
      (215,196,97) (189,170,62) Fire exit / Rainforest: 8.24 apart under deuteranopia. It was 13.08 as designed
      (153,149,133) (154,139,54) Dinosaurs / Oceans: 8.99 apart under deuteranopia

      """
  })
}

test "a preview replaces the one before it" with scenarios {
  with_tool(() => {
    expect run_command("routes.json --preview a.svg").exit_code == 1
    expect run_command("routes.json greens.csv --preview a.svg").exit_code == 0
    expect read_file("a.svg") is some(picture) and picture.contains("becomes Lime, #00ff00")
  })
}

test "a preview never overwrites an input" with scenarios {
  with_tool(() => {
    expect run_command("routes.json --preview ./routes.json")
      == refusal("--preview would overwrite routes.json")
    expect run_command("routes.json greens.csv --preview greens.csv")
      == refusal("--preview would overwrite greens.csv")
    expect read_file("routes.json") == routes and read_file("greens.csv") == greens
  })
}

const artwork = """
  <svg xmlns='http://www.w3.org/2000/svg' width='80' height='40'>
  <title>Ground floor</title>
  <rect width='80' height='40' fill='#787878'/>
  </svg>

  """

test "a preview doesn't replace a range that isn't an input, or the user's artwork" with scenarios {
  (path, contents) = each(("paints.csv", one_gray), ("map.svg", artwork))
  with_tool(() => {
    write_file("design.json", lobby)
    write_file(path, contents)
    expect run_command("design.json --preview {path}")
      == refusal("--preview would overwrite {path}")
    expect read_file(path) == contents
  })
}

// Returns the start of a preview, which may be cut short, and may have something put in anywhere.
fn nearly_a_preview(noise: [u8]) -> List<u8> {
  width = "0".repeat(sim.one_of([1, 1, 1, 4_070 + Sim.below(30), 100_000]))
  line_end = sim.one_of(["\n", "\n", "\r\n"])
  whole = concat(["<svg {width}>{line_end}<title>Exhibit colors</title>{line_end}", noise])
  near_title = width.size + Sim.below(42)
  at = min(sim.one_of([0, Sim.below(7), near_title]), whole.size)
  extra = sim.one_of(["", " ", "\n", "\r", "\u{feff}", "x"])
  match Sim.below(4) {
    0 => copy whole[..at]
    1 => concat([whole[..at], noise, whole[at..]])
    else => concat([whole[..at], extra, whole[min(at + Sim.below(2), whole.size)..]])
  }
}

test "a file is replaced just if it's empty or an earlier preview" (noise: List<u8>)
    with scenarios {
  contents = nearly_a_preview(noise)
  text = contents.utf8_lossy()
  second_line = text.replace("\r\n", "\n").split('\n').get(1)
  is_preview = text.starts_with("<svg ") and second_line == "<title>Exhibit colors</title>"
  with_tool(() => {
    usual = run_command("routes.json --preview new.svg")
    write_file("old.svg", contents)
    ran = run_command("routes.json --preview old.svg")
    if contents.is_empty() or is_preview {
      expect ran == usual and read_file("old.svg") == read_file("new.svg")
    } else {
      expect ran == refusal("--preview would overwrite old.svg")
      expect read_file_bytes("old.svg") == contents
    }
  })
}

test "a file that can't be read is left alone with exit code 3, unless it's empty" with scenarios {
  with_tool(() => {
    write_file("a.svg", artwork)
    write_file("empty.svg", "")
    scenarios.main_host().edit_disk(disk => {
      with Fs, Disk, FileInfo, FileControl = edit disk {
        for name in ["a.svg", "empty.svg"] {
          file_details.chmod("./{name}", 0o200) catch _ { panic("it's there") }
        }
      }
    })

    expect run_command("routes.json --preview a.svg")
      == CommandResult { exit_code: 3, stderr: "exhibit-colors: a.svg: access is denied\n" }
    expect read_file("a.svg") == artwork
    expect run_command("routes.json --preview empty.svg").exit_code == 1
  })
}

test "a preview that can't be saved exits with 3" with scenarios {
  with_tool(() => {
    expect run_command("routes.json --preview none/a.svg") == CommandResult {
      exit_code: 3,
      stderr: "exhibit-colors: none/a.svg: no such file or folder\n",
    }
  })
}

test "a preview in a folder that's closed to the user exits with 3" with scenarios {
  with_tool(() => {
    write_file("closed/a.svg", "")
    scenarios.main_host().edit_disk(disk => { disk.denied = ["closed", "closed/a.svg"] })
    expect run_command("routes.json --preview closed/a.svg")
      == CommandResult { exit_code: 3, stderr: "exhibit-colors: closed/a.svg: access is denied\n" }
  })
}
