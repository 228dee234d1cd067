import ./allowances { Allowances }
import ./clearance
import ./examples { Example }
import ./lifetime
import ./link { Air, Link, Pair }
import ./physics { Frequency }
import ./profile { Point }
import ./samples { Sketch, Thousandths, knoll, link_over, profile_of, standard, survey_of, valley }
import ./trade
import ./wording

fn reason(text: Str) -> Text {
  _ = read(text) catch problem { return problem.reason }
  "it was read"
}

test "a survey needs only distances and ground, which are rounded" {
  expected = profile_of([Point { at: 0, ground: 100.1 }, Point { at: 2.001, ground: -3.5 }])
  expect read("distance_km, ground_m\n0, 100.12345678901\n\n2.00061, -3.46\n").profile == expected
  expect read("\u{feff}ground_m\tdistance_km\r\n100.1\t0\r\n-3.5\t2.001\r\n").profile == expected
}

test "a survey that can't be used says why" {
  expect reason("") == "its first line has to name the columns distance_km and ground_m"
  expect reason("0,100\n5,120\n") == reason("")

  head = "distance_km,ground_m,trees_m\n"
  expect reason(head) == "the path has to be at least 0.2 km long"
  expect reason("{head}1,5,\n") == "line 2: the first distance has to be 0"
  expect reason("{head}0,5,\n2400,5,\n") == "line 3: a distance is from 0 to 150 km"
  expect reason("{head}0,-32768,\n") == "line 2: the ground is from -500 to 9000 m"
  expect reason("{head}0,5,-1\n") == "line 2: trees are from 0 to 500 m"
  expect reason("{head}0,5,\n3,5,\n2,5,\n").starts_with("line 4: each distance has to be")
  expect reason("{head}0,5,\n3,,\n").contains("ground_m")
}

test "trees under another heading are refused, and not left out" {
  heading = each("Trees_m", "trees", "tree_height_m")
  expect reason("distance_km,ground_m, {heading}\n0,5,0\n1,5,30\n2,5,0\n")
    == "its trees have to be in a column named trees_m, and not {heading}"
}

test "other columns are passed over" {
  wood = Point { at: 1, ground: 5, trees: 30 }
  expect read("distance_km,ground_m, trees_m,tree_kind\n0,5,,\n1,5,30,oak\n").profile.last() == wood
  expect read("street,distance_km,ground_m\nHigh,0,5\nLow,1,5\n").profile.last()
    == Point { ..wood, trees: 0 }
}

test "a column is only said to be passed over if it has something in it" {
  text = "lat,distance_km,ground_m, roofs_m,notes,,\n51,0,5,, ,,\n52,1,5,9,,,3\n"
  expect read(text).passed_over == ["lat", "roofs_m", "column 7"]
}

test "a survey may have 5,000 points, and no more" {
  rows = List.filled_by(5001, i => "{Kilometers.units(i * 30)},7\n")
  expect read("distance_km,ground_m\n" + rows[..5000].join("")).profile.points.size == 5000
  expect reason("distance_km,ground_m\n" + rows.join("")) == "it has more than 5,000 points"
}

test "what's written reads back" (sketch: Sketch) {
  var points = sketch.points()
  points[0].name = `=Bell, "the" hill`
  plan = Plan(link_over(points), Pair { a: 10, b: 10 })
  expect read(write(plan)) == Survey { profile: profile_of(plan.link.places()), passed_over: [] }

  // The places beside the masts come back as points, and nothing about the link changes.
  expect write(Plan(link_over(read(write(plan)).profile.points), plan.heights)) == write(plan)
}

test "the margins are written beside the points" {
  text = write(Plan(link_over(knoll), Pair { a: 38, b: 20 }))
  expect csv.rows(text, ',')[32]
    == ["5.000", "105.0", "12.0", "Knoll", "-1.0", "Sub-refractive", "0.0"]
}

test "a saved survey is never padded twice" (sketch: Sketch, allowances: Allowances) {
  var plan = Plan(Link { ..link_over(sketch.points()), allowances }, Pair { a: 10, b: 10 })
  saved = write(plan)
  expect read(saved) == Survey { profile: profile_of(plan.link.places()), passed_over: [] }
  plan.change_link((edit link) => link.profile = read(saved).profile)
  expect write(plan) == saved
}

test "a planner's own column of allowances is still warned of" {
  expect read("distance_km,ground_m,allowance_m\n0,5,0\n1,5,3\n").passed_over == ["allowance_m"]
}

test "a long survey that was saved before there were allowances still opens" {
  rows = List.filled_by(max_rows + 1, i => "{Kilometers.units(i * 7)},7.0,0.0,,1.0,Standard\r\n")
  found = read("distance_km,ground_m,trees_m,name,margin_m,worst_air\r\n{rows.join("")}")
  expect found.profile.points.size == max_rows + 1 and found.passed_over == []
}

type Position = Int where 0 <= it <= 2

test "no column's figures are without effect, whatever its heading" (
  heading: Text,
  position: Position,
  has_trees: Bool,
) {
  // The page writes these two itself, and works them out again.
  if heading.trim() is "margin_m" | "worst_air" { return }

  var sheets = List<Text>()
  for figure in ["", "80"] {
    var sheet = csv.Writer.for_programs(',')
    var rows: List<List<Text>> = [["distance_km", "ground_m"], ["0", "0"], ["1", "0"], ["2", "0"]]
    for i, cell in [heading[..], "", figure, ""] {
      rows[i].insert(position, cell)
      if has_trees {
        rows[i].push(if i == 0 { "trees_m" } else { "0" })
      }

      sheet.write_row(rows[i])
    }

    sheets.push(sheet.take_text())
  }

  // The survey is refused, or else the figure is among the points or the columns to warn of.
  expect reason(sheets[1]) != "it was read" or read(sheets[1]) != read(sheets[0])
}

test "a full survey whose gap has been filled is saved, and opens again" {
  rows = List.filled_by(4999, i => "{Kilometers.units(i * 10)},7\n")
  land = read("distance_km,ground_m\n{rows.join("")}60,7\n").profile
  expect land.points.size > max_rows
  expect reason(write(Plan(link_over(land.points), Pair { a: 10, b: 10 }))) == "it was read"
}

test "what's written reads back, however many points it has" {
  count = each(max_rows - 1, max_rows, max_rows + 1, 4 * max_rows)
  points = List.filled_by(count, i => Point { at: Kilometers.units(i * 7), ground: 7, trees: 3 })
  plan = Plan(link_over(points), Pair { a: 10, b: 10 })
  expect read(write(plan)).profile == plan.link.profile
}

test "a heading is read the same with a line break after it" {
  found = read("distance_km,ground_m,\"trees_m\n\"\n0,5,0\n1,5,30\n")
  expect found.profile.last().trees == 30 and found.passed_over == []
  expect reason("\"distance_km\n\",distance_km,ground_m\n,0,0\n80,1,0\n") != "it was read"
}

test "a link that's only short between its points is written as short there" {
  rows = csv.rows(write(Plan(valley(), Pair { a: 1, b: 1 })), ',')
  for at in ["0.100", "49.900"] {
    expect rows.has([at, "498.0", "0.0", "", "-0.9", "Standard", "0.0"])
  }
}

table Dialect | separator: Str | mark: Str {
  english     | ","            | "."
  tabbed      | "\t"           | "."
  german      | ";"            | ","
  swiss       | ";"            | "."
}

// A row of empty cells, which needn't be as long as the others.
type Few = Int where 0 <= it <= 30
data EmptyRow { position: Few, cells: Few, is_spaced: Bool }

test "a survey reads the same however a spreadsheet writes it" (
  sketch: Sketch,
  dialect: Dialect,
  empties: List<EmptyRow>,
) {
  var rows: List<Text> = ["distance_km|ground_m|trees_m|name|lat"]
  points = sketch.points().map(point => Point { ..point, name: "St. Ann, 1.500" })
  for point in points {
    // The fourth decimal keeps a point from looking like a mark for thousands.
    figures = "{point.at}0|{point.ground}|{point.trees}".replace(".", dialect.mark)
    rows.push("{figures}|\"{point.name}\"|51.500")
  }

  for empty in empties {
    row = (if empty.is_spaced { " | " } else { "|" }).repeat(empty.cells)
    rows.insert(min(empty.position, rows.size), row)
  }

  expect read(rows.join("\r\n").replace("|", dialect.separator))
    == Survey { profile: profile_of(points), passed_over: ["lat"] }
}

const figure_columns = ["distance_km", "ground_m", "trees_m"]

// Two rows after the first, with some of their six figures replaced.
fn reason_with(changes: [(Int, Str)]) -> Text {
  var cells: List<Text> = ["1", "1", "1", "9", "9", "9"]
  for (index, cell) in changes { cells[index] = cell }
  reason("{figure_columns.join(";")}\n0;0;0\n;;\n{cells[..3].join(";")}\n{cells[3..].join(";")}\n")
}

test "a figure that could be misread is refused by its line and its column, wherever it is" {
  later = each(0..6)
  cell = "line {4 + later / 3}: {figure_columns[later % 3]}"
  for figure in ["1.500", "-1.500", "+12.000", " 123.456"] {
    expect reason_with([(later, figure)])
      .starts_with("{cell} has a point that might mark thousands")
  }

  expect reason_with([(later, "1.500,5")]).starts_with("{cell} mixes points and commas")
  expect reason_with([(later, "1,500,5")]) == "{cell} has to be a number"
  for first in 0..later {
    for (one, other) in [("2,5", "3.5"), ("2.5", "3,5")] {
      expect reason_with([(first, one), (later, other)])
        .starts_with("{cell} mixes points and commas")
    }
  }
}

test "a point that can't mark thousands is still a decimal point between semicolons" {
  figure = each("0.500", ".500", "00.500", "0.5000", "+0.5", "5.000e-1", " 0.50 ")
  expect read("distance_km;ground_m\n0;'-5\n1;1234.567\n5.;{figure}\n").profile.last().ground == 0.5
}

test "a comma is only a decimal mark between semicolons" {
  expect reason("distance_km,ground_m\n0,5\n1,\"1,500\"\n") == "line 3: ground_m has to be a number"
  expect reason("distance_km\tground_m\n0\t5\n1\t1,500\n") == "line 3: ground_m has to be a number"
}

test "a row that has something in it still needs a cell for each heading" {
  expect reason("distance_km,ground_m,trees_m\n0,5,0\n{each("1,5", "1,5,5,30")}\n")
    == "a row has a different number of cells than the header, on line 3"
}

// A survey that's opened over the example "Level ground, 12 km".
fn link_from(lines: Str) -> Link {
  Link { ..Example.blank.plan().link, profile: read(survey_of(lines)).profile }
}

// The margin in millimeters, the first year of failure and the cheapest cost.
fn answers(link: Link, pair: Pair) -> (Int, Int?, Int?) {
  (
    clearance.controlling(link, pair).margin,
    lifetime.first_failure(link, pair).map(first => Int(first.year)),
    trade.cheapest(link).map(best => link.cost(best)),
  )
}

fn verdict_of(link: Link, pair: Pair) -> Text { wording.verdict(clearance.controlling(link, pair)) }

const at_23_meters = Pair { a: 23, b: 23 }

test "a survey whose distances aren't whole meters gives the same answers from either end" {
  (forward, backward) = each(
    ("0,100 0.5005,370.4 1,600", "0,600 0.4995,370.4 1,100"),
    ("0,100 1.0125,321.6 2,500", "0,500 0.9875,321.6 2,100"),
    ("0,100 0.3006,271.3 1.0004,600", "0,600 0.6998,271.3 1.0004,100"),
    ("0,100 0.5005,370.4 1.001,600", "0,600 0.5005,370.4 1.001,100"),
  )
  expect answers(link_from(forward), at_23_meters) == answers(link_from(backward), at_23_meters)
}

test "so does one with a tree half way between two meters, beside a mast" {
  ends = [
    "0,0,0 0.005,0,0 0.0105,0,28.9 0.016,0,0 1,0,0",
    "0,0,0 0.984,0,0 0.9895,0,28.9 0.995,0,0 1,0,0",
  ].map(lines => Link { ..link_from(lines), frequency: 2.4, airs: [standard] })
  expect answers(ends[0], Pair { a: 30, b: 34 }) == answers(ends[1], Pair { a: 34, b: 30 })
}

test "a steep link that's 0.23 m short at a half meter fails" {
  link = link_from(each("0,100 0.5005,370.84 1,600", "0,600 0.4995,370.84 1,100"))
  expect not clearance.controlling(link, at_23_meters).passes()
}

test "a survey in whole meters gives the answers that it always has" {
  link = link_from(each("0,100 0.5,370.4 1,600", "0,600 0.5,370.4 1,100"))
  expect verdict_of(link, at_23_meters) == "Link fails, 0.1 m short"
  expect answers(link, at_23_meters).2 == 4700
}

// The points from one meter to another, each as its meter, its ground, its trees and any name.
fn kept(text: Str, from: Int, to: Int) -> List<Text> {
  read(text).profile.points
    .filter(point => from <= point.at.units <= to)
    .map(point => Text("{point.at.units} {point.ground} {point.trees} {point.name}".trim()))
}

test "a point goes to the nearest meter, or to both if it's half way, and is named once" {
  text = "distance_km,ground_m,name\n0,0,\n50.0124,7,\n50.0375,9,Mill\n50.0626,8,\n100,0,\n"
  expect kept(text, 50_000, 50_100)
    == ["50012 7.0 0.0", "50037 9.0 0.0", "50038 9.0 0.0 Mill", "50063 8.0 0.0"]
}

test "a point beside a mast doesn't take the place of its foot" {
  text = survey_of("0,100 0.0002,130 0.01,100 10.0006,100")
  expect kept(text, 0, 10) == ["0 100.0 0.0", "1 130.0 0.0", "10 100.0 0.0"]
}

test "points that land on one meter give it the highest ground and treetops, and lift no slope" {
  text = survey_of("0,100,0 5.0004,100,40 5.0005,130,0 5.02,130,0 10,100,0")
  expect kept(text, 4999, 5001) == ["4999 100.0 40.0", "5000 130.0 10.0", "5001 130.0 0.0"]
  expect read(text).profile.points.all(point => point.at >= 5 or point.ground == 100)
}

test "two points that are on the same meter from both ends are still refused" {
  expect reason(survey_of("0,100 0.5001,100 0.5002,130 1,100"))
    == "line 4: each distance has to be at least a meter past the one before"
}

test "of two faults, a figure that's out of range is named before the start or the spacing" {
  expect reason(survey_of("1,9001 2,100")) == "line 2: the ground is from -500 to 9000 m"
  expect reason(survey_of("0,100 0.5001,100 0.5002,130 0.7,9001 1,100"))
    == "line 5: the ground is from -500 to 9000 m"
}

test "empty rows count as lines" {
  expect reason(survey_of("0,100 , 0.5001,100 , 0.5002,130 1,100"))
    == "line 6: each distance has to be at least a meter past the one before"
}

test "distances count from the first, which may be a little off 0" {
  expect link_from("0.0004,100 0.5009,370.4 1.0004,600") == link_from("0,100 0.5005,370.4 1,600")
}

type Millimeters = Int where 200_000 <= it <= 150_000_000

// Few values, so that points often fall half way between two meters, or share one.
type Nudge = Int where -15 <= it <= 15
type Anchor = end_a | middle | end_b | along(Thousandths)

// `nudge` is in tenths of a meter, and `ground` and `trees` are in centimeters.
type GroundCm = Int where 0 <= it <= 900_000
type TreesCm = Int where 0 <= it <= 50_000
data Mark { anchor: Anchor, nudge: Nudge, ground: GroundCm, trees: TreesCm }

// A survey as a mapping tool might give it, with finer figures than the page keeps.
data Mapped { length: Millimeters, is_whole: Bool, feet: (GroundCm, GroundCm), marks: List<Mark> }

// Each row has its distance in millimeters, its ground and its trees.
fn Mapped.rows(self) -> List<(Int, Int, Int)> {
  length = if @is_whole { @length / 1000 * 1000 } else { @length }
  var rows = Map<Int, (Int, Int, Int)>()
  for mark in @marks {
    at = 100 * mark.nudge + match mark.anchor {
      :end_a => 0
      :middle => length / 2
      :end_b => length
      :along(share) => length / 1000 * share / 1000 * 1000
    }

    if 0 < at < length { rows[at] = (at, mark.ground, mark.trees) }
  }

  (rows.values() + [(0, @feet.0, 0), (length, @feet.1, 0)]).sorted()
}

fn from_the_other_end(rows: [(Int, Int, Int)]) -> List<(Int, Int, Int)> {
  rows.reversed().map(((at, ground, trees)) => (rows[rows.size - 1].0 - at, ground, trees))
}

fn opened(rows: [(Int, Int, Int)]) -> Profile? {
  lines = rows.map(((at, ground, trees)) => "{at}e-6,{ground}e-2,{trees}e-2")
  read(survey_of(lines.join(" "))).profile catch _ { return none }
}

// Swapping the ends is proved to change none of the answers.
test "from the other end, any survey gives the mirror image, or is refused too" (mapped: Mapped) {
  expect opened(from_the_other_end(mapped.rows())) == opened(mapped.rows()).map(it => it.reversed())
}

test "so does one in even steps, with all the digits that a float has" {
  (length, steps) = (each(1.0010000000004999, 12.344999123456789, 0.7 / 3.0), each(2, 10, 100))
  ends = [false, true].map(is_backward => {
    lines = List.filled_by(steps + 1, i => {
      step = if is_backward { steps - i } else { i }
      "{length * F64(i) / F64(steps)},{step * step % 97}"
    })

    link_from(lines.join(" ")).profile
  })

  expect ends[1] == ends[0].reversed()
}

test "a survey opens if its distances are on different meters, counted from either end" (
  mapped: Mapped,
) {
  for rows in [mapped.rows(), from_the_other_end(mapped.rows())] {
    if Set.of(rows.map(row => (row.0 + 500) / 1000)).size < rows.size { continue }
    expect opened(mapped.rows()) is not none
  }
}

// The limits are those that README.md gives. The formula shares no code with the page's.
test "by its file's own figures, no link is much tighter than the verdict says" (
  mapped: Mapped,
  frequency: Frequency,
  air: Air,
  pair: Pair,
) {
  rows = mapped.rows()
  profile = opened(rows) else return
  link = Link { ..Example.blank.plan().link, profile, frequency, airs: [air] }
  said = F64(clearance.controlling(link, pair).margin) / 1000.0

  (f, k) = (F64(frequency), F64(air.k.numerator()) / F64(air.k.denominator()))
  tops = rows.map(((at, ground, trees)) => (F64(at) / 1000.0, F64(ground + trees) / 100.0))
  length = tops[tops.size - 1].0
  (start, end) = (tops[0].1 + F64(pair.a), tops[tops.size - 1].1 + F64(pair.b))
  is_beside_mast = tops[1].0 < 0.51 or tops[tops.size - 2].0 > length - 0.51
  slope = (end - start).abs() / length * if is_beside_mast { 1.0 } else { 0.5 }
  limit = 0.15 + slope + 0.13 / f.sqrt() + 0.01 / k
  for i in 1..tops.size {
    for eighths in 0..=8 {
      along = F64(eighths) / 8.0
      near = tops[i - 1].0 * (1.0 - along) + tops[i].0 * along
      top = tops[i - 1].1 * (1.0 - along) + tops[i].1 * along
      bulge = near * (length - near) / (2.0 * k * 6_371_000.0)
      radius = (0.299792458 / f * near * max(length - near, 0.0) / length).sqrt()
      margin = start + (end - start) * near / length - top - bulge - radius * F64(air.share) / 100.0
      between = if eighths is 0 | 8 { 0.0 } else { 0.45 / f.sqrt() + 0.05 / k }
      expect said - margin <= limit + between
    }
  }
}
