// Reads and writes a profile as CSV.
import csv
import ./plan { Plan }
import ./profile { Elevation, Kilometers, Profile, Tenths, TreeHeight }
import ./report
import ./whole_meters { Exact, ExactDistance, Surveyed }

pub const max_rows = 5000

pub data Unreadable { reason: Text }

// The figures are floats, since a mapping tool writes more decimals than the page keeps.
data Row { distance_km: F64, ground_m: F64, trees_m: F64, name: Text }

const point_columns: List<Text> = ["distance_km", "ground_m", "trees_m", "name"]

// `passed_over` names the columns that have something in them, and weren't read. Any of them might
// hold an obstacle, so the planner has to be told.
pub data Survey { profile: Profile, passed_over: List<Text> }

// These are written beside the points, and are worked out afresh when the file is opened again.
const result_columns: List<Text> = ["margin_m", "worst_air"]

// So is this one, though older files don't have it. In a survey that the page didn't save, it's the
// planner's own, and she's warned that it isn't read.
const allowance_column = "allowance_m"

const too_close = "each distance has to be at least a meter past the one before"

pub fn read(text: Str) -> Survey {
  (surveyed, passed_over) = read_rows(text) catch problem {
    match problem {
      Unreadable(unreadable) => fail unreadable
      else => fail Unreadable { reason: "{problem}" }
    }
  }

  points = whole_meters.points_of(surveyed)
    else fail Unreadable { reason: "the path has to be at least 0.2 km long" }
  profile = Profile.through(points) else panic("the points are in order")
  Survey { profile, passed_over }
}

fn read_rows(text: Str) -> (List<Surveyed>, List<Text>) {
  separator = guess_separator(text)
  var reader = csv.reader(text, separator), marks = Marks { takes_commas: separator == ';' }
  headings = if next_filled_row(edit reader) {
    reader.row.map(cell => Text(cell.trim()))
  } else {
    []
  }

  check_headings(headings, reader.line)

  // Filled gaps and added points can take a profile past the limit, and what's saved has to open.
  is_saved_here = result_columns.all(column => headings.has(column))

  var known = point_columns + result_columns
  if is_saved_here { known.push(allowance_column) }
  var points = List<Surveyed>(), lines = List<Size>(), passed_over = Set<Text>()
  var origin: F64? = none
  while next_filled_row(edit reader) {
    if reader.row.size != headings.size {
      fail csv.ParseError { line: reader.line, kind: :wrong_cell_count }
    }

    if points.size == max_rows and not is_saved_here {
      fail Unreadable { reason: "it has more than {max_rows.with_commas()} points" }
    }

    point = to_point(
      to_row(headings, reader.row, edit marks),
      points.last(),
      edit origin,
    ) catch Unreadable(problem) {
      fail Unreadable { reason: "line {reader.line}: {problem.reason}" }
    }

    points.push(point)
    lines.push(reader.line)
    for i, heading in headings {
      if known.has(heading) or reader.row[i].is_blank() { continue }
      passed_over.add(if heading.is_empty() { "column {i + 1}" } else { heading })
    }
  }

  // This needs the path's length, so it can't be checked a row at a time.
  for i in 1..points.size {
    if whole_meters.are_crowded(points[i - 1].at, points[i].at, points[points.size - 1].at) {
      fail Unreadable { reason: "line {lines[i]}: {too_close}" }
    }
  }

  (points, passed_over.keys())
}

// The guess goes by the first few lines, so it's made without those that are empty rows.
fn guess_separator(text: Str) -> csv.Separator {
  var sample = List<Str>()
  for line in text.split('\n') {
    if line.bytes.skip(0, empty_row) < line.size { sample.push(line) }
    if sample.size == 100 { break }
  }

  csv.guess_separator(sample.join("\n"))
}

const empty_row = ascii_set(",;|\t\r ")

fn next_filled_row(edit reader: csv.Reader) -> Bool {
  while reader.next() {
    if reader.row.any(cell => not cell.is_blank()) { return true }
  }

  false
}

fn check_headings(headings: [Text], line: Size) {
  named = headings.filter(heading => not heading.is_empty())
  if Set.of(named).size < named.size { fail csv.ParseError { line, kind: :duplicate_column } }
  if not headings.has("distance_km") or not headings.has("ground_m") {
    fail Unreadable { reason: "its first line has to name the columns distance_km and ground_m" }
  }

  // A column that's plainly meant as the trees gets more than a warning.
  if headings.has("trees_m") { return }
  if headings.first_where(heading => heading.lower_ascii().starts_with("tree")) is some(other) {
    fail Unreadable { reason: "its trees have to be in a column named trees_m, and not {other}" }
  }
}

fn to_row(headings: [Text], cells: [Text], edit marks: Marks) -> Row {
  [distance, ground, trees, name] = point_columns.map(column => {
    if headings.find(column) is some(i) { csv.unescape_formula(cells[i].trim()) } else { "" }
  }) else panic("a point has four columns")

  Row {
    distance_km: marks.read("distance_km", distance),
    ground_m: marks.read("ground_m", ground),
    trees_m: if trees.is_empty() { 0.0 } else { marks.read("trees_m", trees) },
    name,
  }
}

// The decimal marks in a survey's figures so far. Only one with semicolons may have commas.
data Marks { takes_commas: Bool, has_point: Bool = false, has_comma: Bool = false }

fn Marks.read(edit self, column: Str, figure: Str) -> F64 {
  if @takes_commas { @check(column, figure) }
  number = if @takes_commas { figure.replace(",", ".").to_float() } else { figure.to_float() }
  number else fail Unreadable { reason: "{column} has to be a number" }
}

fn Marks.check(edit self, column: Str, figure: Str) {
  if might_mark_thousands(figure) {
    choices = "{figure.replace(".", "")} or {figure.replace(".", ",")}"
    fail Unreadable { reason: "{column} has a point that might mark thousands. Write {choices}" }
  }

  if figure.has('.') { @has_point = true }
  if figure.has(',') { @has_comma = true }
  if @has_point and @has_comma {
    fail Unreadable {
      reason: "{column} mixes points and commas among the figures. Use one of them for decimals, and nothing for thousands",
    }
  }
}

// That's so of 1.500, but not of 0.500 or 1234.500.
fn might_mark_thousands(figure: Str) -> Bool {
  unsigned = figure.strip_prefix("-") else figure.strip_prefix("+") else figure
  (whole, some(rest)) = unsigned.cut('.') else return false
  1 <= whole.size <= 3
    and whole[0] != '0'
    and rest.size == 3
    and "{whole}{rest}".bytes.all(byte => byte.is_digit())
}

// `origin` is the first row's distance, which may be a little off 0.
fn to_point(row: Row, previous: Surveyed?, edit origin: F64?) -> Surveyed {
  start = origin else row.distance_km
  origin = start
  at = distance_of(row.distance_km - start)
    else fail Unreadable { reason: "a distance is from 0 to 150 km" }
  ground = elevation_of(row.ground_m)
    else fail Unreadable { reason: "the ground is from -500 to 9000 m" }
  trees = trees_of(row.trees_m) else fail Unreadable { reason: "trees are from 0 to 500 m" }
  if Kilometers.from_float(start, :half_up) != 0 {
    fail Unreadable { reason: "the first distance has to be 0" }
  }

  if previous is some(before) and at <= before.at { fail Unreadable { reason: too_close } }

  Surveyed { at, ground, trees, name: row.name }
}

fn distance_of(km: F64) -> ExactDistance? { ExactDistance.of(try Exact.from_float(km, :half_even)) }
fn elevation_of(meters: F64) -> Elevation? { Elevation.of(try Tenths.from_float(meters, :half_up)) }
fn trees_of(meters: F64) -> TreeHeight? { TreeHeight.of(try Tenths.from_float(meters, :half_up)) }

// The profile in the form that `read` takes, with each point's margin and allowance beside it.
pub fn write(plan: Plan) -> Text {
  var sheet = csv.Writer.for_people(',')
  sheet.write_row(point_columns + result_columns + [allowance_column])
  for line in report.lines(plan) {
    sheet.write_row([
      "{line.at}",
      "{line.ground}",
      "{line.trees}",
      line.name,
      "{line.margin}",
      line.air,
      "{line.allowance}",
    ])
  }

  sheet.take_text()
}
