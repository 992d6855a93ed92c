// What the scenes of several topics expect of the command, and how they read its preview.
import server/scenarios { CommandResult, read_file }

pub const check_of_routes = """
  Checked 3 pairs under 2 conditions, at a threshold of 10.00.

  1 pair fails as designed:
    Red / Green  0.00 apart  under red-green

  """

pub const labels_heading = "\nGive each of these a pattern or a label of its own:\n"

pub fn refusal(message: Str) -> CommandResult {
  CommandResult { exit_code: 2, stderr: "exhibit-colors: {message}\n" }
}

// Reads a preview back as a line for each heading, and for each row's swatches and caption.
pub fn outline(path: Str) -> Text {
  picture = read_file(path) else panic("it's saved")
  var lines = ""
  for element in picture.split('<') {
    if element.cut_text("fill='rgb").1 is some(rest) { lines += "{rest.cut(')').0}) " }
    if element.starts_with("text ") and not element.contains("text-anchor") {
      lines += "{element.cut('>').1 else panic("a tag ends")}\n"
    }
  }

  lines
}
