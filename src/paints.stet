// Reads the paint range.
import csv
import ./color { Rgb }
import ./design { Mistake }
import ./name { Name }

// The paints, in the file's order. Their names are kept end to end.
pub type Range { pub readonly colors: List<Rgb> = [], names: Text = "", name_ends: List<Size> = [] }

pub fn Range.new() -> Range { Range {} }

pub fn Range.add(edit self, paint_name: Name, paint_color: Rgb) {
  @colors.push(paint_color)
  @names.add(paint_name)
  @name_ends.push(@names.size)
}

pub fn Range.name(self, paint: Size) -> Str {
  @names[(if paint == 0 { 0 } else { @name_ends[paint - 1] })..@name_ends[paint]]
}

data Row { name: Name, color: Rgb }

Row is csv.Csv

// Columns other than name and color are ignored.
pub fn parse(source: [u8]) -> Range {
  text = source.utf8() else fail Mistake { message: "must be UTF-8 text" }
  rows = csv.decode<Row>(text, ',', csv.RecordOptions { trim_cells: true }) catch e {
    fail Mistake { message: "{e}" }
  }

  if rows.is_empty() { fail Mistake { message: "has no paints" } }
  var range = Range()
  for row in rows { range.add(row.name, row.color) }
  range
}
