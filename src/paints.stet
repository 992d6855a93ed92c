// Reads the paint range.
import csv
import parallel
import ./color { Rgb }
import ./design { Mistake }
import ./name { Name, is_name }

pub data Paint { name: Text, color: Rgb }

// The paints, in the file's order. Their names are kept end to end.
pub type Range {
  pub readonly colors: List<Rgb> = [],
  names: Text = "",
  name_ends: List<Size> = [],

  // Each name with the color that it came with.
  pub readonly paints: ProofOnly<List<Paint>> = proof_only([]),
}
  // The colors and the names stay in step with those.
  claim @colors.size == @paints.size and every i, paint in @paints { @colors[i] == paint.color }
  claim are_end_to_end(@names, @name_ends, @paints)

spec fn start_of(ends: [Size], paint: Int) -> Int { ends.get(paint - 1) else 0 }

spec fn are_end_to_end(names: [u8], ends: [Size], paints: [Paint]) -> Bool {
  ends.size == paints.size
    and start_of(ends, ends.size) == names.size
    and every i, paint in paints {
      start_of(ends, i) <= ends[i] <= names.size
        and names[start_of(ends, i)..ends[i]] == paint.name.bytes
    }
}

pub fn Range.new() -> Range { Range {} }

pub fn Range.add(edit self, paint_name: Name, paint_color: Rgb) {
  @add_unchecked(Str(paint_name), paint_color)
}

// The caller must know that `is_name` accepts the name. It needn't make a Name, which is a copy.
inline fn Range.add_unchecked(edit self, paint_name: Str, paint_color: Rgb) {
  claim @paints == old @paints + [Paint { name: paint_name, color: paint_color }]

  @colors.push(paint_color)
  @names.add(paint_name)
  @name_ends.push(@names.size)
  @paints = proof_only(@paints + [Paint { name: paint_name, color: paint_color }])
}

fn Range.extend(edit self, more: Range) {
  claim @paints == old @paints + more.paints

  for end in more.name_ends { @name_ends.push(@names.size + end) }
  @names.add(more.names)
  @colors.extend(more.colors)
  @paints = proof_only(@paints + more.paints)
}

pub fn Range.name(self, paint: Size) -> Str {
  claim paint < @paints.size and result == @paints[paint].name

  @names[(if paint == 0 { 0 } else { @name_ends[paint - 1] })..@name_ends[paint]]
}

data Row { name: NameCell, color: Rgb }

Row is csv.Csv

// A direction mark at a cell's edge hides blanks that would otherwise have been trimmed.
data NameCell { value: Name }

NameCell is Shown {
  fn text(self) -> Text { Text(@value) }
}

NameCell is FromText {
  misfit = name.refusal

  fn read(text: Str) -> NameCell? {
    NameCell { value: try Name.read(name.without_direction_marks(text).trim_chars(blanks)) }
  }
}

const blanks = ascii_set(" \t")

// Columns other than name and color are ignored.
pub fn parse(source: [u8]) -> Range {
  text = source.utf8() else fail Mistake { message: "must be UTF-8 text" }
  range = simple_range(text, usual_piece_size) else any_range(text)
  if range.colors.is_empty() { fail Mistake { message: "has no paints" } }
  range
}

const trimmed = csv.RecordOptions { trim_cells: true }

fn any_range(text: Str) -> Range {
  claim if succeeds {
    csv.decode_with<Row>(text, csv_options(text), records: trimmed) returns rows
      and result.paints == rows.map(row => Paint { name: Text(row.name.value), color: row.color })
  }

  rows = csv.decode_with<Row>(text, csv_options(text), records: trimmed) catch e {
    fail Mistake { message: "{e}" }
  }

  check_headings(text)
  var range = Range()
  for row in rows { range.add(row.name.value, row.color) }
  range
}

// The columns that are ignored may share a heading, and their cells may be of any size.
fn csv_options(text: Str) -> csv.Options {
  csv.Options {
    header_rules: csv.HeaderRules { duplicate_names: :first },
    max_row_bytes: text.size,
  }
}

// With two columns for the name or the color, there's no telling which is meant.
fn check_headings(text: Str) {
  var header = csv.reader(text, ',')
  _ = header.next() catch e { fail Mistake { message: "{e}" } }
  for column in csv.column_names<Row>() {
    if header.row.count(heading => heading.trim() == column) > 1 {
      fail Mistake { message: "{column}: two columns have this name" }
    }
  }
}

// How many bytes one core reads at a time.
const usual_piece_size = 1 << 16

data Columns { count: Size, name: Size, color: Size }

// Does what `any_range` does, but faster. It returns none if the file has a mistake, or a cell that
// holds a quote or a line break.
fn simple_range(text: Str, piece_size: Size) -> Range? {
  require piece_size > 0

  source = text.trim_prefix("\u{feff}")
  var headings = List<Str>(), at: Size = 0
  loop {
    cell = try cell_at(source, at)
    headings.push(source[cell.start..cell.end])
    at = cell.next
    if cell.is_last { break }
  }

  if Set.of(headings).size < headings.size { return none }
  columns = Columns {
    count: headings.size,
    name: try headings.find("name"),
    color: try headings.find("color"),
  }

  var pieces = List<Str>()
  while at < source.size {
    least = min(at + piece_size, source.size)
    end = min(least + source.bytes[least..].find_or_end('\n') + 1, source.size)
    pieces.push(source[at..end])
    at = end
  }

  var range = Range()
  parts = parallel.map(pieces, piece => simple_rows(piece, columns))
  count = parts.sum(part => part?.colors.size else 0)
  range.colors.reserve(count)
  range.name_ends.reserve(count)
  for part in parts { range.extend(try part) }
  range
}

fn simple_rows(text: Str, columns: Columns) -> Range? {
  var range = Range(), at: Size = 0
  while at < text.size {
    if line_end_at(text, at) is some(next) {
      at = next
      continue
    }

    var paint_name = text[..0], paint_color = text[..0]
    for column in 0..columns.count {
      cell = try cell_at(text, at)
      if cell.is_last != (column == columns.count - 1) { return none }
      if column == columns.name { paint_name = text[cell.start..cell.end] }
      if column == columns.color { paint_color = text[cell.start..cell.end] }
      at = cell.next
    }

    rgb = try Rgb.read(paint_color)

    // `is_name` refuses direction marks, so a name that it accepts has none to drop.
    if is_name(paint_name) {
      range.add_unchecked(paint_name, rgb)
    } else {
      range.add((try NameCell.read(paint_name)).value, rgb)
    }
  }

  range
}

// Where a cell is without its quotes and blanks, where the next starts, and whether it ends its
// row.
data Cell { start: Size, end: Size, next: Size, is_last: Bool }

const ends_bare_cell = ascii_set(",\"\r\n")
const ends_quoted_cell = ascii_set("\"\r\n")

inline fn cell_at(text: Str, at: Size) -> Cell? {
  var start = at, end = at, after = at
  if text.get(at) == '"' {
    start = at + 1
    end = start + try text.bytes[start..].find_in(ends_quoted_cell)
    if text[end] != '"' { return none }
    after = end + 1
  } else {
    end = at + (text.bytes[at..].find_in(ends_bare_cell) else text.size - at)
    after = end
  }

  while start < end and text[start] is ' ' | '\t' { start += 1 }
  while start < end and text[end - 1] is ' ' | '\t' { end -= 1 }
  if text.get(after) == ',' { return Cell { start, end, next: after + 1, is_last: false } }
  Cell { start, end, next: try line_end_at(text, after), is_last: true }
}

// If a line ends here, returns where the next one starts.
inline fn line_end_at(text: Str, at: Size) -> Size? {
  match text.get(at) {
    none => at
    some('\n') => at + 1
    some('\r') if text.get(at + 1) == '\n' => at + 2
    else => none
  }
}
