// Decides which files a preview may replace. It only reads.
import cli
import file_details
import io
import ./preview

// Returns the file that would be lost if the preview were saved to `output`.
pub fn file_at_risk(output: cli.File, inputs: [cli.File]) -> cli.File? {
  // The second test would stop most of these too, but not an input that's a pipe or a stream. And
  // it wouldn't tell the user which input their path leads to.
  for input in inputs {
    if io.is_same_file(output.path(), input.path()) { return input }
  }

  if would_lose_contents(output.path()) { output } else { none }
}

// Whether a preview that's saved here would destroy the report, or anything but an earlier preview.
fn would_lose_contents(path: Path) -> Bool {
  found = io.stat(path) else return false
  if found.kind is not :file or leads_to_stream(path) { return false }
  if io.stat("/dev/stdout") is some(report_file) and found.is_same_file(report_file) { return true }
  found.size > 0 and not is_earlier_preview(path)
}

// A stream that's redirected to a file looks just like a link to that file, so only its name can
// tell them apart. A name that isn't known here is treated as the file, which is the safe way.
fn leads_to_stream(path: Path) -> Bool {
  if is_stream_name(path.display()) { return true }
  io.stat_no_follow(path)?.kind == :link and is_stream_name(file_details.link_target(path))
}

fn is_stream_name(name: [u8]) -> Bool {
  descriptor = name.strip_prefix("/dev/fd/") else name.strip_prefix("/proc/self/fd/")
  if descriptor is some(number) { return number.to_u64() is not none }
  name == "/dev/stdout" or name == "/dev/stderr"
}

// This never holds much of the file, since a drawing may be one very long line.
fn is_earlier_preview(path: Path) -> Bool {
  var file = io.reader(path)
  _ = file.fill(preview.opening.size)
  if not file.buffered().starts_with(preview.opening) { return false }
  while file.fill(1) > 0 and not file.buffered().has('\n') { file.skip(file.buffered().size) }
  _ = file.read_line()
  longest = preview.title_line.size + "\r\n".size
  second_line = file.read_line(longest) catch io.Error { reason: :too_large, .. } { return false }
  second_line is some(line) and line == preview.title_line
}
