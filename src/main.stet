// The command line, the files and the exit codes. No other module uses a port.
import cli
import io
import system
import ./design
import ./paints
import ./plan
import ./report

// Checks that an exhibit's colors can be told apart under each kind of vision and lighting, and
// proposes nearby paints for those that can't.
data Options {
  design: cli.File,  // JSON with the colors, the pairs, the matrices and the threshold
  paints: cli.File?,  // CSV with the columns name and color. Without it, the design is only checked
  effort: Effort = 1,  // search up to N times as long for better replacements
}

Options is cli.Cli {
  design as "DESIGN", paints as "PAINTS", effort as "--effort N"
}

type Effort = Int where 1 <= it <= 1_000_000

// This is a second or two of searching.
const work_per_effort = 2_000_000_000

type Failure = bad_input(Text) | output_lost(Text)

fn read_input<T: Owned>(file: cli.File, parse: fn([u8]) -> T fails design.Mistake) -> T {
  source = io.read(file.path()) catch e { fail Failure.bad_input(e.unquoted()) }
  parse(source) catch e { fail Failure.bad_input("{file.text()}: {e.message}") }
}

// Returns whether every pair passes, once any replacements are made.
fn run(options: Options) -> Bool {
  exhibit = read_input(options.design, design.parse)
  range = if options.paints is some(file) { read_input(file, paints.parse) } else { [] }
  var proposal = plan.unchanged(exhibit)
  var text = report.of_design(exhibit, proposal.unresolved)
  if options.paints is not none and not proposal.unresolved.is_empty() {
    proposal = plan.propose(exhibit, range, options.effort * work_per_effort)
    text += "\n" + report.of_plan(exhibit, range, proposal)
  }

  text += report.of_labels(exhibit, proposal.unresolved)
  io.write_stdout(text) catch e { fail Failure.output_lost(e.unquoted()) }
  proposal.unresolved.is_empty()
}

fn report_error(exit_code: u8, message: Str) -> u8 {
  io.report(exit_code, "exhibit-colors: {system.unquoted_line(message)}")
}

fn main() -> u8 {
  options = cli.read<Options>("exhibit-colors") catch e { return cli.report(e) }
  all_pass = run(options) catch failure {
    return match failure {
      :bad_input(message) => report_error(2, message)
      :output_lost(message) => report_error(3, message)
    }
  }

  if all_pass { 0 } else { 1 }
}
