// The designs and ranges that the scenes give to the command.
import json
import server/scenarios { write_file }
import ../vision { Matrix, identity }

pub type Groups = List<List<Text>>

// A design file. A field that's none is left out of it.
pub data Exhibit {
  threshold: F64 = 10.0,
  max_change: Int? = 12,

  // Each is a name and a color. A color that's followed by ! is locked, one that's followed by * is
  // essential, and one that's followed by _ is bare.
  colors: List<(Text, Text)>,
  tell_apart: Groups? = none,
  essential: Groups? = none,
  vision: List<(Text, Matrix)> = [typical_vision, deuteranopia],
  lighting: List<(Text, Matrix)>? = none,
}

pub const typical_vision: (Text, Matrix) = ("typical vision", identity)

pub const deuteranopia: (Text, Matrix) = (
  "deuteranopia",
  [[0.367322, 0.860646, -0.227968], [0.280085, 0.672501, 0.047413], [-0.01182, 0.04294, 0.968881]],
)

pub fn write_design(exhibit: Exhibit) {
  var fields: List<Text> = ["\"threshold\": {exhibit.threshold}"]
  if exhibit.max_change is some(limit) { fields.push("\"max_change\": {limit}") }
  fields.push("\"colors\": {colors_json(exhibit.colors)}")
  if exhibit.tell_apart is some(groups) { fields.push("\"tell_apart\": {json.encode(groups)}") }
  if exhibit.essential is some(groups) { fields.push("\"essential\": {json.encode(groups)}") }
  fields.push("\"vision\": {matrices_json(exhibit.vision)}")
  if exhibit.lighting is some(lights) { fields.push("\"lighting\": {matrices_json(lights)}") }
  write_file("design.json", "\{ {fields.join(",\n")} }")
}

fn colors_json(colors: [(Text, Text)]) -> Text {
  entries = colors.map(((name, color)) => {
    flags = "\"locked\": {color.has('!')}, \"essential\": {color.has('*')}"
      + if color.has('_') { `, "bare": true` } else { "" }
    "\{ \"name\": {json.quote(name)}, \"color\": \"{color.first_bytes(7)}\", {flags} }"
  })

  "[{entries.join(", ")}]"
}

fn matrices_json(kinds: [(Text, Matrix)]) -> Text {
  entries = kinds.map(((name, matrix)) => {
    "\{ \"name\": {json.quote(name)}, \"matrix\": {json.encode(matrix)} }"
  })

  "[{entries.join(", ")}]"
}

// The paints are called Paint 1, Paint 2 and so on.
pub fn write_range(colors: [Str]) {
  rows = List.filled_by(colors.size, i => "Paint {i + 1},{colors[i]}\n")
  write_file("paints.csv", "name,color\n" + rows.join(""))
}

// Every two of these colors must be told apart.
pub fn in_one_group(colors: List<(Text, Text)>) -> Exhibit {
  Exhibit { colors, tell_apart: [colors.map(((name, _)) => name)] }
}

const halls: [Str] = ["Fire exit", "Dinosaurs", "Rainforest", "Oceans", "Space"]

// Gives the first few halls these colors, in one group.
pub fn museum(colors: [Str]) -> Exhibit {
  in_one_group(List.filled_by(colors.size, i => (halls[i], colors[i])))
}

// With its paints, the best proposal brings Rainforest too close to the fire exit.
pub const green_museum = museum(["#20e854!", "#3fab82", "#1fbd79", "#80932e"])
pub const green_paints: [Str] = ["#85bb31", "#3f9b58"]

// Even with its paints, an essential pair and another are left unresolved.
pub const crowded_museum = museum(["#57b4ac!", "#5d8994", "#7e8f58", "#8d9a81*"])
pub const crowded_paints: [Str] = ["#63a384", "#778465", "#909d4a"]

// Red and green look the same to the second kind of vision.
pub const routes = """
  \{
    "threshold": 10,
    "max_change": 15,
    "colors": [
      \{ "name": "Red", "color": "#cc0000", "locked": true },
      \{ "name": "Green", "color": "#00cc00" },
      \{ "name": "Blue", "color": "#0000cc" }
    ],
    "tell_apart": [["Red", "Green", "Blue"]],
    "vision": [
      \{ "name": "typical", "matrix": [[1, 0, 0], [0, 1, 0], [0, 0, 1]] },
      \{ "name": "red-green", "matrix": [[0.5, 0.5, 0], [0.5, 0.5, 0], [0, 0, 1]] }
    ]
  }
  """

pub const greens = "name,color\nLime,#00ff00\nMoss,#009000\nFern,#00c000\n"

// With the range's one gray, Brand gets away from Shop and Cafe, but not from Floor.
pub const lobby = """
  \{
    "threshold": 10,
    "max_change": 12,
    "colors": [
      \{ "name": "Brand", "color": "#787878", "bare": true },
      \{ "name": "Floor", "color": "#a0a0a0", "bare": true, "locked": true },
      \{ "name": "Shop", "color": "#707070", "locked": true },
      \{ "name": "Cafe", "color": "#686868", "locked": true }
    ],
    "tell_apart": [["Brand", "Floor"], ["Brand", "Shop"], ["Brand", "Cafe"]],
    "vision": [\{ "name": "typical vision", "matrix": [[1, 0, 0], [0, 1, 0], [0, 0, 1]] }]
  }
  """

pub const one_gray = "name,color\nGray,#969696\n"
