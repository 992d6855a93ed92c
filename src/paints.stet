// Reads the paint range, and finds the paints that may replace a color.
import csv
import ./color { Distance, Look, Rgb, distance }
import ./design { Mistake, Role }
import ./name { Name }

// Every role is compared with every paint, so a paint keeps its look.
pub type Paint { pub readonly name: Name, pub readonly color: Rgb, pub readonly look: Look }
  claim @look == @color.look()

pub fn Paint.new(name: Name, color: Rgb) -> Paint { Paint { name, color, look: color.look() } }

data Row { name: Name, color: Rgb }

Row is csv.Csv

// Columns other than name and color are ignored.
pub fn parse(source: [u8]) -> List<Paint> {
  text = source.utf8() else fail Mistake { message: "must be UTF-8 text" }
  rows = csv.decode<Row>(text, ',', csv.RecordOptions { trim_cells: true }) catch e {
    fail Mistake { message: "{e}" }
  }

  if rows.is_empty() { fail Mistake { message: "has no paints" } }
  rows.map(row => Paint(row.name, row.color))
}

// A paint, by its position in the range, and how far it is from the color that it replaces.
pub data Replacement { paint: Size, change: Distance }

// Whether a replacement is in the range, states its change truly, and stays within the limit.
pub spec fn is_near(
  replacement: Replacement,
  original: Look,
  paints: [Paint],
  max_change: Distance,
) -> Bool {
  replacement.paint < paints.size
    and replacement.change == distance(original, paints[replacement.paint].look)
    and replacement.change <= max_change
}

// Returns all that a role may be given, nearest first, and then in the range's order.
pub fn nearby(role: Role, paints: [Paint], max_change: Distance) -> List<Replacement> {
  claim if role.locked { result.is_empty() }
  claim every replacement in result { is_near(replacement, role.color.look(), paints, max_change) }

  if role.locked { return [] }
  look = role.color.look()
  var found = List<Replacement>()
  for position, paint in paints {
    change = distance(look, paint.look)
    if change <= max_change { found.push(Replacement { paint: position, change }) }
  }

  found.sort_by_int(replacement => replacement.change.units)
  found
}
