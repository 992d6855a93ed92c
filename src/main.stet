// The command line, the files and the exit codes. No other module uses a port.
import cli
import io
import system
import ./design
import ./report
import ./verdict

// Checks that an exhibit's colors can be told apart under each kind of vision and lighting.
data Options {
  design: cli.File,  // JSON with the colors, the pairs, the matrices and the threshold
}

Options is cli.Cli { design as "DESIGN" }

type Failure = bad_input(Text) | output_lost(Text)

fn read_design(file: cli.File) -> design.Design {
  source = io.read(file.path()) catch e { fail Failure.bad_input(e.unquoted()) }
  design.parse(source) catch e { fail Failure.bad_input("{file.text()}: {e.message}") }
}

// Returns whether every pair passes.
fn run(options: Options) -> Bool {
  exhibit = read_design(options.design)
  failing = verdict.unresolved(exhibit, exhibit.colors())
  io.write_stdout(report.of_design(exhibit, failing)) catch e {
    fail Failure.output_lost(e.unquoted())
  }

  failing.is_empty()
}

fn report_error(exit_code: u8, message: Str) -> u8 {
  io.report(exit_code, "exhibit-colors: {system.unquoted_line(message)}")
}

fn main() -> u8 {
  options = cli.read<Options>("exhibit-colors") catch e { return cli.report(e) }
  all_pass = run(options) catch failure {
    return match failure {
      :bad_input(message) => report_error(2, message)
      :output_lost(message) => report_error(3, message)
    }
  }

  if all_pass { 0 } else { 1 }
}
