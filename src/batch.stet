// Reads the builder's batch file, which is CSV with a row for each wheel.
import csv
import ./geometry { RimOffset }
import ./lacing { Cross, SpokeCount }
import ./parts { Side }

pub type Name = Text where not it.is_empty(), "can't be blank"

pub data Wheel {
  name: Name,
  hub: Name,
  rim: Name,
  spokes: SpokeCount,
  left_cross: Cross,
  right_cross: Cross,
  rim_offset: RimOffset? = none,  // left blank for a symmetric rim
}

Wheel is csv.Csv { name as "wheel" }

pub fn Wheel.cross(self, side: Side) -> Cross {
  match side {
    :left => @left_cross
    :right => @right_cross
  }
}

pub type Invalid = no_header | unknown_column(Text) | repeated_name(line: Int, name: Text)

pub Invalid is Shown {
  fn text(self) -> Text {
    match self {
      :no_header => "there's no header row"
      :unknown_column(name) => "the header has an unknown column, \"{name}\""
      :repeated_name(line, name) => "line {line}: there's already a wheel named \"{name}\""
    }
  }
}

pub fn parse(text: Str) -> List<Wheel> {
  var rows = csv.named_reader(text, ',')
  rows.rename_columns(name => name.trim().lower_ascii())
  check_header(rows.names)

  options = csv.RecordOptions { allow_missing: ["rim_offset"], trim_cells: true }
  var wheels = List<Wheel>(), names = Set<Text>()
  while rows.next() {
    // A spreadsheet writes an empty row as a line of commas.
    if rows.row.all(cell => cell.is_blank()) { continue }

    wheel = rows.decode<Wheel>(options)

    // The cut list knows a wheel only by its name.
    if names.has(wheel.name) { fail Invalid.repeated_name(rows.line, wheel.name) }
    names.add(wheel.name)
    wheels.push(wheel)
  }

  wheels
}

// If unknown columns were skipped, a misspelled rim_offset would quietly give wrong lengths.
fn check_header(names: [Text]) {
  if names.is_empty() { fail Invalid.no_header }

  known = csv.column_names<Wheel>()
  for name in names {
    if not known.has(name) { fail Invalid.unknown_column(name) }
  }
}
