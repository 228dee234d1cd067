// Reads and writes a profile as CSV.
import csv
import ./plan { Plan }
import ./profile { Distance, Elevation, Kilometers, Point, Profile, Tenths, TreeHeight }
import ./report

pub const max_rows = 5000

pub data Unreadable { reason: Text }

// The figures are floats, since a mapping tool writes more decimals than the page keeps.
data Row is csv.Csv { distance_km: F64, ground_m: F64, trees_m: F64?, name: Text? }

const options = csv.RecordOptions {
  allow_missing: ["trees_m", "name"],
  trim_cells: true,
  unescape_formulas: true,
}

// `passed_over` names the columns that have something in them, and weren't read. Any of them might
// hold an obstacle, so the planner has to be told.
pub data Survey { profile: Profile, passed_over: List<Text> }

// These are written beside the points, and are worked out afresh when the file is opened again.
const result_columns: List<Text> = ["margin_m", "worst_air"]

pub fn read(text: Str) -> Survey {
  (points, passed_over) = read_rows(text) catch problem {
    match problem {
      Unreadable(unreadable) => fail unreadable
      else => fail Unreadable { reason: "{problem}" }
    }
  }

  profile = Profile.through(points)
    else fail Unreadable { reason: "the path has to be at least 0.2 km long" }
  Survey { profile, passed_over }
}

fn read_rows(text: Str) -> (List<Point>, List<Text>) {
  var reader = csv.named_reader(text, csv.guess_separator(text))
  reader.rename_columns(name => name.trim())
  check_headings(reader.names)

  // Filled gaps and added points can take a profile past the limit, and what's saved has to open.
  is_saved_here = result_columns.all(column => reader.names.has(column))

  known = csv.column_names<Row>() + result_columns
  var points = List<Point>(), passed_over = Set<Text>()
  while reader.next() {
    if points.size == max_rows and not is_saved_here {
      fail Unreadable { reason: "it has more than {max_rows.with_commas()} points" }
    }

    point = to_point(reader.decode<Row>(options), points.last()) catch Unreadable(problem) {
      fail Unreadable { reason: "line {reader.line}: {problem.reason}" }
    }

    points.push(point)
    for i, heading in reader.names {
      if known.has(heading) or reader.row[i].is_blank() { continue }
      passed_over.add(if heading.is_empty() { "column {i + 1}" } else { heading })
    }
  }

  (points, passed_over.keys())
}

fn check_headings(headings: [Text]) {
  if not headings.has("distance_km") or not headings.has("ground_m") {
    fail Unreadable { reason: "its first line has to name the columns distance_km and ground_m" }
  }

  // A column that's plainly meant as the trees gets more than a warning.
  if headings.has("trees_m") { return }
  if headings.first_where(heading => heading.lower_ascii().starts_with("tree")) is some(other) {
    fail Unreadable { reason: "its trees have to be in a column named trees_m, and not {other}" }
  }
}

fn to_point(row: Row, previous: Point?) -> Point {
  at = distance_of(row.distance_km)
    else fail Unreadable { reason: "a distance is from 0 to 150 km" }
  ground = elevation_of(row.ground_m)
    else fail Unreadable { reason: "the ground is from -500 to 9000 m" }
  trees = trees_of(row.trees_m else 0.0)
    else fail Unreadable { reason: "trees are from 0 to 500 m" }
  if previous is none and at != 0 { fail Unreadable { reason: "the first distance has to be 0" } }
  if previous is some(before) and at <= before.at {
    fail Unreadable { reason: "each distance has to be at least a meter past the one before" }
  }

  Point { at, ground, trees, name: row.name else "" }
}

fn distance_of(km: F64) -> Distance? { Distance.of(try Kilometers.from_float(km, :half_up)) }
fn elevation_of(meters: F64) -> Elevation? { Elevation.of(try Tenths.from_float(meters, :half_up)) }
fn trees_of(meters: F64) -> TreeHeight? { TreeHeight.of(try Tenths.from_float(meters, :half_up)) }

// The profile in the form that `read` takes, with each point's margin beside it.
pub fn write(plan: Plan) -> Text {
  var sheet = csv.Writer.for_people(',')
  sheet.write_row(["distance_km", "ground_m", "trees_m", "name", "margin_m", "worst_air"])
  for line in report.lines(plan) {
    sheet.write_row([
      "{line.at}",
      "{line.ground}",
      "{line.trees}",
      line.name,
      "{line.margin}",
      line.air,
    ])
  }

  sheet.take_text()
}
