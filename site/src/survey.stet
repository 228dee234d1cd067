// Reads and writes a profile as CSV.
import csv
import ./physics { max_path_km }
import ./plan { Plan }
import ./profile {
  Elevation, Kilometers, Profile, Tenths, TreeHeight, max_ground, max_trees, min_ground,
  min_path_km,
}
import ./report { Line }
import ./whole_meters { Exact, ExactDistance, Surveyed }

pub const max_rows = 5000

pub data Unreadable { reason: Text }

// `passed_over` names the columns that have something in them, and weren't read. Any of them might
// hold an obstacle, so the planner has to be told.
pub data Survey { profile: Profile, passed_over: List<Text> }

// The columns that the page saves, in order.
table Column | heading: Str  | role: Role {
  distance   | "distance_km" | :point
  ground     | "ground_m"    | :point
  trees      | "trees_m"     | :point
  name       | "name"        | :point
  margin     | "margin_m"    | :result
  air        | "worst_air"   | :result
  allowance  | "allowance_m" | :result_if_saved_here
}

// - A `point` column is read.
// - A `result` is worked out afresh, so it's passed over quietly. A file that has all of these is
//   one that the page saved.
// - A `result_if_saved_here` isn't in the page's older files. In a survey that the page didn't
//   save, it's the planner's own, and she's warned that it isn't read.
type Role = point | result | result_if_saved_here

// The figures are floats, since a mapping tool writes more decimals than the page keeps.
data Written { distance_km: F64, ground_m: F64, trees_m: F64, name: Text }

// A row that has been read, with its line in the file and its distance as it's written there.
data Row { line: Size, distance_km: F64, surveyed: Surveyed }

const too_close = "each distance has to be at least a meter past the one before"

pub fn read(text: Str) -> Survey {
  (rows, passed_over) = read_rows(text) catch problem {
    match problem {
      Unreadable(unreadable) => fail unreadable
      else => fail Unreadable { reason: "{problem}" }
    }
  }

  check_spacing(rows)
  points = whole_meters.points_of(rows.map(row => row.surveyed))
    else fail Unreadable { reason: "the path has to be at least {min_path_km} km long" }
  profile = Profile.through(points) else panic("the points are in order")
  Survey { profile, passed_over }
}

// Returns the rows, and the columns that were passed over. It stops at the first row with a fault.
fn read_rows(text: Str) -> (List<Row>, List<Text>) {
  separator = guess_separator(text)
  var reader = csv.reader(text, separator), marks = Marks { takes_commas: separator == ';' }
  header = read_header(edit reader)
  var rows = List<Row>(), passed_over = Set<Text>()
  while next_filled_row(edit reader) {
    header.check_size(reader, rows.size)
    row = to_row(reader.line, header.written(reader.row, edit marks), rows) catch problem {
      fail on_line(reader.line, problem.reason)
    }

    rows.push(row)
    header.note_passed_over(reader.row, edit passed_over)
  }

  (rows, passed_over.keys())
}

fn on_line(line: Size, reason: Str) -> Unreadable { Unreadable { reason: "line {line}: {reason}" } }

// The guess goes by the first few lines, so it's made without those that are empty rows.
fn guess_separator(text: Str) -> csv.Separator {
  var sample = List<Str>()
  for line in text.split('\n') {
    if line.bytes.skip(0, empty_row) < line.size { sample.push(line) }
    if sample.size == 100 { break }
  }

  csv.guess_separator(sample.join("\n"))
}

const empty_row = ascii_set(",;|\t\r ")

fn next_filled_row(edit reader: csv.Reader) -> Bool {
  while reader.next() {
    if reader.row.any(cell => not cell.is_blank()) { return true }
  }

  false
}

// What a survey's first line says. `unknown` has the positions of the columns to warn of.
data Header { headings: List<Text>, is_saved_here: Bool, unknown: List<Size> }

fn read_header(edit reader: csv.Reader) -> Header {
  headings = if next_filled_row(edit reader) {
    reader.row.map(cell => Text(cell.trim()))
  } else {
    []
  }

  check_headings(headings, reader.line)
  is_saved_here = Column.all.all(column => column.role != :result or headings.has(column.heading))
  known = Column.all.filter(column => column.role != :result_if_saved_here or is_saved_here)
  var unknown = List<Size>()
  for i, heading in headings {
    if not known.any(column => column.heading == heading) { unknown.push(i) }
  }

  Header { headings, is_saved_here, unknown }
}

fn check_headings(headings: [Text], line: Size) {
  named = headings.filter(heading => not heading.is_empty())
  if Set.of(named).size < named.size { fail csv.ParseError { line, kind: :duplicate_column } }
  if not headings.has(Column.distance.heading) or not headings.has(Column.ground.heading) {
    fail Unreadable { reason: "its first line has to name the columns distance_km and ground_m" }
  }

  // A column that's plainly meant as the trees gets more than a warning.
  if headings.has(Column.trees.heading) { return }
  if headings.first_where(heading => heading.lower_ascii().starts_with("tree")) is some(other) {
    fail Unreadable { reason: "its trees have to be in a column named trees_m, and not {other}" }
  }
}

// Checks that the reader's row has a cell for each heading, and that there's room for another.
fn Header.check_size(self, reader: csv.Reader, rows_so_far: Size) {
  if reader.row.size != @headings.size {
    fail csv.ParseError { line: reader.line, kind: :wrong_cell_count }
  }

  // Filled gaps and added points can take a profile past the limit, and what's saved has to open.
  if rows_so_far == max_rows and not @is_saved_here {
    fail Unreadable { reason: "it has more than {max_rows.with_commas()} points" }
  }
}

fn Header.note_passed_over(self, cells: [Text], edit names: Set<Text>) {
  for i in @unknown {
    if cells[i].is_blank() { continue }
    names.add(if @headings[i].is_empty() { "column {i + 1}" } else { @headings[i] })
  }
}

fn Header.written(self, cells: [Text], edit marks: Marks) -> Written {
  trees = @cell(cells, :trees)
  Written {
    distance_km: marks.read(Column.distance.heading, @cell(cells, :distance)),
    ground_m: marks.read(Column.ground.heading, @cell(cells, :ground)),
    trees_m: if trees.is_empty() { 0.0 } else { marks.read(Column.trees.heading, trees) },
    name: @cell(cells, :name),
  }
}

// It's empty if the survey has no such column.
fn Header.cell(self, cells: [Text], column: Column) -> Text {
  if @headings.find(column.heading) is some(i) { csv.unescape_formula(cells[i].trim()) } else { "" }
}

// The decimal marks in a survey's figures so far. Only one with semicolons may have commas.
data Marks { takes_commas: Bool, has_point: Bool = false, has_comma: Bool = false }

fn Marks.read(edit self, column: Str, figure: Str) -> F64 {
  if @takes_commas { @check(column, figure) }
  number = if @takes_commas { figure.replace(",", ".").to_float() } else { figure.to_float() }
  number else fail Unreadable { reason: "{column} has to be a number" }
}

fn Marks.check(edit self, column: Str, figure: Str) {
  if might_mark_thousands(figure) {
    choices = "{figure.replace(".", "")} or {figure.replace(".", ",")}"
    fail Unreadable { reason: "{column} has a point that might mark thousands. Write {choices}" }
  }

  if figure.has('.') { @has_point = true }
  if figure.has(',') { @has_comma = true }
  if @has_point and @has_comma {
    fail Unreadable {
      reason: "{column} mixes points and commas among the figures. Use one of them for decimals, and nothing for thousands",
    }
  }
}

// That's so of 1.500, but not of 0.500 or 1234.500.
fn might_mark_thousands(figure: Str) -> Bool {
  unsigned = figure.strip_prefix("-") else figure.strip_prefix("+") else figure
  (whole, some(rest)) = unsigned.cut('.') else return false
  1 <= whole.size <= 3
    and whole[0] != '0'
    and rest.size == 3
    and "{whole}{rest}".bytes.all(byte => byte.is_digit())
}

// Reads the row that comes after `earlier`.
fn to_row(line: Size, written: Written, earlier: [Row]) -> Row {
  origin = earlier.first()?.distance_km else written.distance_km
  surveyed = to_surveyed(written, origin)
  if earlier.last() is some(before) {
    if surveyed.at <= before.surveyed.at { fail Unreadable { reason: too_close } }
  } else if Kilometers.from_float(origin, :half_up) != 0 {
    fail Unreadable { reason: "the first distance has to be 0" }
  }

  Row { line, distance_km: written.distance_km, surveyed }
}

// Distances count from `origin`, which is the first row's, and may be a little off 0.
fn to_surveyed(written: Written, origin: F64) -> Surveyed {
  at = distance_of(written.distance_km - origin)
    else fail Unreadable { reason: "a distance is from 0 to {max_path_km} km" }
  ground = elevation_of(written.ground_m)
    else fail Unreadable { reason: "the ground is from {min_ground} to {max_ground} m" }
  trees = trees_of(written.trees_m)
    else fail Unreadable { reason: "trees are from 0 to {max_trees} m" }
  Surveyed { at, ground, trees, name: written.name }
}

fn distance_of(km: F64) -> ExactDistance? { ExactDistance.of(try Exact.from_float(km, :half_even)) }
fn elevation_of(meters: F64) -> Elevation? { Elevation.of(try Tenths.from_float(meters, :half_up)) }
fn trees_of(meters: F64) -> TreeHeight? { TreeHeight.of(try Tenths.from_float(meters, :half_up)) }

// This needs the path's length, so it can't be checked a row at a time.
fn check_spacing(rows: [Row]) {
  end = rows.last()?.surveyed.at else return
  for i in 1..rows.size {
    if whole_meters.are_crowded(rows[i - 1].surveyed.at, rows[i].surveyed.at, end) {
      fail on_line(rows[i].line, too_close)
    }
  }
}

// The profile in the form that `read` takes, with each place's margin and allowance beside it.
pub fn write(plan: Plan) -> Text {
  var sheet = csv.Writer.for_people(',')
  sheet.write_row(Column.all.map(column => Text(column.heading)))
  for line in report.lines(plan) { sheet.write_row(Column.all.map(column => column.text(line))) }
  sheet.take_text()
}

fn Column.text(self, line: Line) -> Text {
  match self {
    :distance => "{line.at}"
    :ground => "{line.ground}"
    :trees => "{line.trees}"
    :name => line.name
    :margin => "{line.margin}"
    :air => line.air
    :allowance => "{line.allowance}"
  }
}
