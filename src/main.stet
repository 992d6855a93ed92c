// The command line, the files and the exit codes. Only this module and preview_file use ports.
import cli
import cores
import io
import system
import ./design
import ./paints
import ./plan
import ./preview
import ./preview_file
import ./report

// The preview is the only file that's written, and only once what's there has passed the check.
claim never uses files except [files.read, io.save_or_print]

claim before io.save_or_print(path, _) {
  last check_replaceable(output, _) returned _ and path == output.path()
}

// Checks that an exhibit's colors can be told apart under each kind of vision and lighting, and
// proposes nearby paints for those that can't.
data Options {
  design: cli.File,  // JSON with the colors, the pairs, the matrices and the threshold
  paints: cli.File?,  // CSV with the columns name and color. Without it, the design is only checked
  preview: cli.File?,  // draw the swatches in this SVG file
  effort: Effort = 1,  // search up to N times as long for better replacements
}

Options is cli.Cli {
  design as "DESIGN", paints as "PAINTS", preview as "--preview FILE", effort as "--effort N"
}

type Effort = Int where 1 <= it <= 1_000_000

// A search that uses all of this usually takes a few tenths of a second.
const work_per_effort = 2_000_000_000

type Failure = bad_input(Text) | output_lost(Text)

fn read_input<T: Owned>(file: cli.File, parse: fn([u8]) -> T fails design.Mistake) -> T {
  source = io.read(file.path()) catch e { fail Failure.bad_input(e.unquoted()) }
  parse(source) catch e { fail Failure.bad_input("{file.text()}: {e.message}") }
}

fn Options.inputs(self) -> List<cli.File> {
  if @paints is some(file) { [@design, file] } else { [@design] }
}

// Any inputs have been read by now, so if a path can't be reached, it's the output.
fn check_replaceable(output: cli.File, inputs: [cli.File]) {
  at_risk = preview_file.file_at_risk(output, inputs) catch e {
    fail Failure.output_lost(e.unquoted())
  }

  if at_risk is some(file) {
    fail Failure.bad_input("--preview would overwrite {file.text()}")
  }
}

fn save_preview(output: cli.File, picture: Str) {
  // The search may have taken minutes, so the file may have changed since it was first checked.
  // The inputs are left out this time, since they needn't be there any more.
  check_replaceable(output, [])
  io.save_or_print(output.path(), add => add(picture)) catch e {
    fail Failure.output_lost(e.unquoted())
  }
}

// Returns the exit code, which says what's unresolved once any replacements are made.
fn run(options: Options) -> u8 {
  exhibit = read_input(options.design, design.parse)
  range = if options.paints is some(file) { read_input(file, paints.parse) } else { paints.Range() }
  if options.preview is some(file) { check_replaceable(file, options.inputs()) }
  var proposal = plan.unchanged(exhibit)
  var text = report.of_design(exhibit, proposal.unresolved)
  if options.paints is not none and not proposal.unresolved.is_empty() {
    proposal = plan.propose(exhibit, range, options.effort * work_per_effort)
    text += "\n" + report.of_plan(exhibit, proposal)
  }

  // This comes first, so that a reader who closes the report early still gets the preview.
  if options.preview is some(file) { save_preview(file, preview.draw(exhibit, proposal)) }

  text += report.of_labels(exhibit, proposal.unresolved)
  io.write_stdout(text) catch e { fail Failure.output_lost(e.unquoted()) }
  if proposal.unresolved.is_empty() { return 0 }
  if proposal.unresolved.any(listed => exhibit.essential.has(listed.pair)) { 4 } else { 1 }
}

fn report_error(exit_code: u8, message: Str) -> u8 {
  io.report(exit_code, "exhibit-colors: {system.unquoted_line(message)}")
}

fn main() -> u8 {
  cores.use_huge_pages()
  options = cli.read<Options>("exhibit-colors") catch e { return cli.report(e) }
  run(options) catch failure {
    match failure {
      :bad_input(message) => report_error(2, message)
      :output_lost(message) => report_error(3, message)
    }
  }
}
