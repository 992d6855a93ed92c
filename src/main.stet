// The command line, the files and the exit codes. No other module uses a port.
import cli
import cores
import file_details
import io
import system
import ./design
import ./paints
import ./plan
import ./preview
import ./report

// The preview is the only file that's written, and only once what's there has passed the check.
claim never uses files except [files.read, io.save_or_print]

claim before io.save_or_print(path, _) {
  last check_replaceable(output) returned _ and path == output.path()
}

// Checks that an exhibit's colors can be told apart under each kind of vision and lighting, and
// proposes nearby paints for those that can't.
data Options {
  design: cli.File,  // JSON with the colors, the pairs, the matrices and the threshold
  paints: cli.File?,  // CSV with the columns name and color. Without it, the design is only checked
  preview: cli.File?,  // draw the swatches in this SVG file
  effort: Effort = 1,  // search up to N times as long for better replacements
}

Options is cli.Cli {
  design as "DESIGN", paints as "PAINTS", preview as "--preview FILE", effort as "--effort N"
}

type Effort = Int where 1 <= it <= 1_000_000

// This is a second or two of searching.
const work_per_effort = 2_000_000_000

type Failure = bad_input(Text) | output_lost(Text)

fn read_input<T: Owned>(file: cli.File, parse: fn([u8]) -> T fails design.Mistake) -> T {
  source = io.read(file.path()) catch e { fail Failure.bad_input(e.unquoted()) }
  parse(source) catch e { fail Failure.bad_input("{file.text()}: {e.message}") }
}

fn check_output(options: Options) {
  output = options.preview else return
  check_not_same(output, options.design)
  if options.paints is some(file) { check_not_same(output, file) }
  check_replaceable(output)
}

// The input has been read by now, so if either path can't be reached, it's the output.
fn check_not_same(output: cli.File, input: cli.File) {
  is_same = io.is_same_file(output.path(), input.path()) catch e {
    fail Failure.output_lost(e.unquoted())
  }

  if is_same {
    fail Failure.bad_input("--preview would overwrite {input.text()}")
  }
}

fn check_replaceable(output: cli.File) {
  is_at_risk = would_lose_contents(output.path()) catch e { fail Failure.output_lost(e.unquoted()) }
  if is_at_risk {
    fail Failure.bad_input("--preview would overwrite {output.text()}")
  }
}

// Whether a preview that's saved here would destroy the report, or anything but an earlier preview.
fn would_lose_contents(path: Path) -> Bool {
  found = io.stat(path) else return false
  if found.kind is not :file or leads_to_stream(path) { return false }
  if io.stat("/dev/stdout") is some(report_file) and found.is_same_file(report_file) { return true }
  found.size > 0 and not is_earlier_preview(path)
}

// A stream that's redirected to a file looks just like a link to that file, so only its name can
// tell them apart. A name that isn't known here is treated as the file, which is the safe way.
fn leads_to_stream(path: Path) -> Bool {
  if is_stream_name(path.display()) { return true }
  io.stat_no_follow(path)?.kind == :link and is_stream_name(file_details.link_target(path))
}

fn is_stream_name(name: [u8]) -> Bool {
  descriptor = name.strip_prefix("/dev/fd/") else name.strip_prefix("/proc/self/fd/")
  if descriptor is some(number) { return number.to_u64() is not none }
  name == "/dev/stdout" or name == "/dev/stderr"
}

// This never holds much of the file, since a drawing may be one very long line.
fn is_earlier_preview(path: Path) -> Bool {
  var file = io.reader(path)
  _ = file.fill(preview.opening.size)
  if not file.buffered().starts_with(preview.opening) { return false }
  while file.fill(1) > 0 and not file.buffered().has('\n') { file.skip(file.buffered().size) }
  _ = file.read_line()
  longest = preview.title_line.size + "\r\n".size
  second_line = file.read_line(longest) catch io.Error { reason: :too_large, .. } { return false }
  second_line is some(line) and line == preview.title_line
}

fn save_preview(output: cli.File, picture: Str) {
  // The search may have taken minutes, so the file may have changed since it was first checked.
  check_replaceable(output)
  io.save_or_print(output.path(), add => add(picture)) catch e {
    fail Failure.output_lost(e.unquoted())
  }
}

// Returns the exit code, which says what's unresolved once any replacements are made.
fn run(options: Options) -> u8 {
  exhibit = read_input(options.design, design.parse)
  range = if options.paints is some(file) { read_input(file, paints.parse) } else { paints.Range() }
  check_output(options)
  var proposal = plan.unchanged(exhibit)
  var text = report.of_design(exhibit, proposal.unresolved)
  if options.paints is not none and not proposal.unresolved.is_empty() {
    proposal = plan.propose(exhibit, range, options.effort * work_per_effort)
    text += "\n" + report.of_plan(exhibit, proposal)
  }

  // This comes first, so that a reader who closes the report early still gets the preview.
  if options.preview is some(file) { save_preview(file, preview.draw(exhibit, proposal)) }

  text += report.of_labels(exhibit, proposal.unresolved)
  io.write_stdout(text) catch e { fail Failure.output_lost(e.unquoted()) }
  if proposal.unresolved.is_empty() { return 0 }
  if proposal.unresolved.any(listed => exhibit.essential.has(listed.pair)) { 4 } else { 1 }
}

fn report_error(exit_code: u8, message: Str) -> u8 {
  io.report(exit_code, "exhibit-colors: {system.unquoted_line(message)}")
}

fn main() -> u8 {
  cores.use_huge_pages()
  options = cli.read<Options>("exhibit-colors") catch e { return cli.report(e) }
  run(options) catch failure {
    match failure {
      :bad_input(message) => report_error(2, message)
      :output_lost(message) => report_error(3, message)
    }
  }
}
