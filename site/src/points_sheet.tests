import json
import test_tabs { BrowserTab, becomes_true, css, wait }
import ./examples { Example }
import ./pages { allow, open_link, open_survey, open_wood, recommended, saved_plan, verdict }
import ./profile { Point }
import ./samples { link_over, valley }

with test_tabs

// Opens the table with the tightest point first.
fn open_table() -> BrowserTab {
  tab = open_link(38, 20)
  tab.click("Points")
  tab.click("Margin")
  tab
}

fn first_row(tab: BrowserTab) -> Text {
  tab.texts(css("tbody tr")).first_where(it => not it.is_empty()) else ""
}

test "the table gives each point's least margin" {
  tab = open_table()
  expect first_row(tab) == "5.000 105.0 12.0 -1.0 Knoll 0.0"
  expect tab.texts(css(".blocked")) == ["-1.0"]
}

test "an edit in a sorted table changes the right point" {
  tab = open_table()
  tab.click(css("td", text: "12.0"))
  tab.press("9")
  tab.press("enter")
  expect verdict(tab) == "Link passes, 2.0 m to spare"
  expect saved_plan(tab).link.profile.points
    .has(Point { at: 5, ground: 105, trees: 9, name: "Knoll" })
}

test "Undo works in the table, and Escape closes it" {
  tab = open_table()
  tab.click(css("td", text: "12.0"))
  for key in ["9", "enter", "ctrl+z"] { tab.press(key) }
  expect tab.is_visible("113 points. Link fails, 1.0 m short.")
  tab.press("escape")
  expect tab.count(css("dialog")) == 0
}

test "trees can't have a negative height" {
  tab = open_table()
  tab.click(css("td", text: "12.0"))
  for key in ["-", "9", "enter"] { tab.press(key) }
  expect tab.has_text(css("body"), "Enter from 0 to 500 m.") and tab.is_disabled("Undo")
}

test "a new point can become the obstacle" {
  tab = open_table()
  tab.type("Km from A", "21")
  tab.click("Set point")
  expect tab.is_visible("A point needs a distance and the ground's elevation.")

  tab.type("Elevation, m", "130")
  tab.type("Name", "Silo")
  tab.click("Set point")
  expect tab.is_visible("The path is only 20 km long.")

  // The beam is at 139 m there, and the bulge and the zone need 27.5 m.
  tab.type("Km from A", "10")
  tab.click("Set point")
  expect verdict(tab) == "Link fails, 18.6 m short"
    and tab.has_text(css(".obstacle"), "Silo at 10 km")
  expect tab.value("Name") == ""
}

test "a point that only just clears isn't marked as blocked" {
  tab = open_link(40, 18)
  tab.click("Points")
  tab.click("Margin")
  expect first_row(tab) == "5.000 105.0 12.0 0.0 Knoll 0.0" and tab.count(css(".blocked")) == 0
}

test "a new point's trees count" {
  tab = open_table()
  tab.type("Km from A", "10")
  tab.type("Elevation, m", "100")
  tab.type("Tree height, m", "30")
  tab.click("Set point")
  expect verdict(tab) == "Link fails, 18.6 m short"
}

test "a pasted block reaches each of its points, as one step" {
  tab = open_link(38, 20)
  before = saved_plan(tab)
  tab.click("Points")
  tab.click(css("td", text: "98.0"))
  tab.paste("Profile points", "91\t3\n92\t4.5\n")

  points = saved_plan(tab).link.profile.points
  expect points[1..3]
    == [Point { at: 0.196, ground: 91, trees: 3 }, Point { at: 0.392, ground: 92, trees: 4.5 }]
  expect points[3..] == before.link.profile.points[3..]
  tab.press("ctrl+z")
  expect saved_plan(tab) == before
}

test "a point's distance can't be typed over" {
  tab = open_table()
  before = saved_plan(tab)
  tab.click(css("td", text: "5.000"))
  for key in ["7", "enter"] { tab.press(key) }
  expect saved_plan(tab) == before
}

test "correcting a point's elevation keeps its trees and its name" {
  tab = open_table()
  tab.type("Km from A", "5")
  tab.type("Elevation, m", "106")
  tab.click("Set point")
  expect verdict(tab) == "Link fails, 2.0 m short"
  expect tab.has_text(css(".obstacle"), "Trees on Knoll at 5 km")
}

test "a point's trees are felled by typing 0" {
  tab = open_table()
  tab.type("Km from A", "5")
  tab.type("Elevation, m", "105")
  tab.type("Tree height, m", "0")
  tab.click("Set point")
  expect saved_plan(tab).link.profile.points.has(Point { at: 5, ground: 105, name: "Knoll" })
}

fn set_point(tab: BrowserTab, at: Str, ground: Str, trees: Str = "") {
  tab.type("Km from A", at)
  tab.type("Elevation, m", ground)
  if trees != "" { tab.type("Tree height, m", trees) }
  tab.click("Set point")
}

test "a blank Tree height keeps the trees on a row beside a mast" {
  tab = open_survey("0,100,20 12,100,20", height: 40)
  tab.click("Points")
  set_point(tab, "0.05", "125")
  expect saved_plan(tab).link.profile.points.has(Point { at: 0.05, ground: 125, trees: 20 })
  expect verdict(tab) == "Link fails, 6.3 m short" and recommended(tab) == "A 47 m, B 26 m $7,300"
}

test "it keeps them where the table has no row too, and 0 still fells them" {
  tab = open_survey("0,100,20 12,100,20", height: 40)
  tab.click("Points")
  set_point(tab, "6.05", "115")
  expect verdict(tab) == "Link fails, 8.3 m short" and recommended(tab) == "A 48 m, B 49 m $9,700"

  tab.press("ctrl+z")
  set_point(tab, "6.05", "115", trees: "0")
  expect verdict(tab) == "Link passes, 6.7 m to spare"
}

// The first survey is filled in with trees of 12.0 at 6 km and 12.3 at 6.12 km, which makes 12.125.
// The second has points of its own on either side, which make exactly 12.1.
test "between two points, it keeps the trees on the straight line, rounded up" {
  (lines, trees, answer) = each(
    ("0,100,0 12,100,24", "12.2", "Link fails, 5.5 m short"),
    ("0,100,0 6,100,12 6.1,100,12.2 12,100,24", "12.1", "Link fails, 5.4 m short"),
  )
  tab = open_survey(lines, height: 40)
  tab.click("Points")
  set_point(tab, "6.05", "120")
  made = saved_plan(tab).link.profile.points.filter(point => point.at == 6.05)
  expect made.map(point => "{point.ground} {point.trees}") == ["120.0 {trees}"]
  expect verdict(tab) == answer and recommended(tab) == "A 45 m, B 46 m $9,100"
}

test "the table shows where a slope is short, and typing there makes a point" {
  tab = open_link(1, 1, link: valley())
  tab.click("Points")
  tab.click("Margin")
  expect first_row(tab) == "0.100 498.0 0.0 -0.9 0.0"

  tab.click(css("td", text: "0.100"))
  for key in ["right", "right", "9", "enter"] { tab.press(key) }
  expect verdict(tab) == "Link fails, 9.9 m short"
  expect saved_plan(tab).link.profile.points[1] == Point { at: 0.1, ground: 498, trees: 9 }
}

test "the table gives each place's allowance, and an edit saves the figures as surveyed" {
  tab = open_wood()
  allow(tab, error: "1", growth: "0.5")
  tab.click("Points")
  tab.click("Margin")
  expect first_row(tab) == "5.000 100.0 20.0 -8.7 11.0"

  tab.click(css("td", text: "20.0"))
  for key in ["9", "enter"] { tab.press(key) }
  expect first_row(tab) == "5.000 100.0 9.0 2.3 11.0"
  expect saved_plan(tab).link.profile.points.has(Point { at: 5, ground: 100, trees: 9 })
}

// Opens the table on Two ridges, at a column's cell for 0 km. The next five rows aren't points.
fn open_ridges_at(column: Int) -> BrowserTab {
  tab = open_link(30, 28, link: Example.ridges.plan().link)
  tab.click("Points")
  tab.click(css("td", text: "0.000"))
  for _ in 0..column { tab.press("right") }
  tab
}

fn first_cells(tab: BrowserTab, column: Int) -> Text {
  tab.texts(css("tbody td:nth-child({column + 1})"))[..7].join(" ")
}

test "a pasted figure is kept though its cell already showed it, and one Undo takes it all back" {
  tab = open_ridges_at(2)
  tab.paste("Profile points", "0\n0\n0\n0\n0\n35\n0\n")
  expect first_cells(tab, 2) == "0.0 0.0 0.0 0.0 0.0 35.0 0.0"
  tab.press("ctrl+z")
  expect saved_plan(tab) == Example.ridges.plan() and tab.is_disabled("Undo")
}

test "a pasted column of ground is kept whole, whichever of its figures is new" {
  set_time_limit(120s)
  tab = open_ridges_at(1)
  shown = first_cells(tab, 1).words().list().map(Text)
  for new in 0..7 {
    var column = copy shown
    column[new] = "250.0"
    tab.paste("Profile points", column.join("\n"))
    expect first_cells(tab, 1) == column.join(" ")
    tab.press("ctrl+z")
  }
}

test "so is one figure that fills a block" {
  tab = open_ridges_at(2)
  tab.paste("Profile points", "10")
  expect first_cells(tab, 2) == "10.0 9.5 9.0 8.5 7.5 5.0 0.0"
  for _ in 0..3 { tab.press("shift+down") }
  tab.paste("Profile points", "9.5")
  tab.click(css("td", text: "0.000"))
  for key in ["right", "right", "0", "enter"] { tab.press(key) }
  expect first_cells(tab, 2).starts_with("0.0 9.5 9.5 9.5 ")
}

// By ground, the table begins with mast B's foot and the place 10 m from it.
test "so is a paste that changes the table's order" {
  tab = open_link(60, 1, link: link_over([
    Point { at: 0, ground: 900 },
    Point { at: 2, ground: 0 },
  ]))
  tab.click("Points")
  tab.click("Ground")
  tab.click(css("td", text: "2.000"))
  tab.press("right")
  tab.paste("Profile points", "600\n4.5")
  expect saved_plan(tab).link.places().reversed()[..2]
    == [Point { at: 2, ground: 600 }, Point { at: 1.99, ground: 4.5 }]
}

test "a paste that changes no cell still holds through a later edit" {
  tab = open_ridges_at(2)
  tab.paste("Profile points", "0\n0\n0")
  for key in ["9", "enter"] { tab.press(key) }
  expect first_cells(tab, 2) == "9.0 0.0 0.0 0.0 0.0 0.0 0.0"
}

test "a paste that's refused, or has no figure in it, makes no place a point" {
  set_time_limit(120s)
  (column, text) = each(
    (2, "0\n0\n0\n501"),
    (2, "0\n0.00"),
    (2, "0\n0\n".repeat(99)),
    (4, "\n\n\n"),
    (0, "0\n0.01"),
  )
  tab = open_ridges_at(column)
  tab.paste("Profile points", text)
  expect tab.is_disabled("Undo")

  tab.click(css("td", text: "0.000"))
  for key in ["right", "right", "8", "enter"] { tab.press(key) }
  expect first_cells(tab, 2) == "8.0 7.6 7.2 6.8 6.0 4.0 0.0"
}

// Types over the ground in column 1 or the trees in column 2, and leaves the entry open.
fn type_over(tab: BrowserTab, at: Str, column: Int, text: Str) {
  tab.click(css("td", text: at))
  for _ in 0..column { tab.press("right") }
  for key in text.chars { tab.press("{key}") }
}

fn open_level_table() -> BrowserTab {
  tab = open_link(25, 25, link: Example.blank.plan().link)
  tab.click("Points")
  tab
}

fn click_outside(tab: BrowserTab) {
  tab.point_at(css("dialog"), -200.0, 300.0)
  tab.pointer_down()
  tab.pointer_up()
}

fn toasts_shown(tab: BrowserTab) -> List<Text> {
  tab.texts(css("[data-kind]")).map(text => text.replace(" ×", ""))
}

const ground_words = "Enter from -500 to 9000 m, with up to one decimal."
const trees_words = "Enter from 0 to 500 m, with up to one decimal."

test "Done or a click outside says that a figure wasn't kept, and what its column takes" {
  set_time_limit(120s)
  (column, text, words) = each(
    (1, "130.25", "“130.25” wasn't kept as the ground at 0.5 km. {ground_words}"),
    (2, "501", "“501” wasn't kept as the trees at 0.5 km. {trees_words}"),
  )
  tab = open_level_table()
  type_over(tab, "0.500", column, text)
  if each(true, false) { tab.click("Done") } else { click_outside(tab) }
  expect tab.count(css("dialog")) == 0 and toasts_shown(tab) == [words]
  expect saved_plan(tab) == Example.blank.plan() and tab.is_disabled("Undo")
}

test "Done keeps a figure that the table can take" {
  tab = open_level_table()
  type_over(tab, "0.500", 1, "130.2")
  tab.click("Done")
  expect tab.count(css("dialog")) == 0 and toasts_shown(tab) == []
  expect verdict(tab) == "Link fails, 9.5 m short" and recommended(tab) == "A 36 m, B 4 m $4,000"
}

test "Escape drops an entry quietly" {
  tab = open_level_table()
  type_over(tab, "0.500", 1, each("130.25", "130.2"))
  tab.press("escape")
  tab.click("Done")
  expect tab.count(css("dialog")) == 0 and toasts_shown(tab) == [] and tab.is_disabled("Undo")
}

type Exit = done | outside | finger_on_done | swipe | other_cell | heading | form | words

fn leave_by(tab: BrowserTab, exit: Exit) {
  match exit {
    :done => tab.click("Done")
    :outside => click_outside(tab)
    :finger_on_done => tab.tap("Done")
    :swipe => {
      tab.finger_down(css("dialog h2"), 10.0, 10.0)
      tab.finger_move(css("dialog h2"), 600.0, 10.0)
      tab.finger_up()
      expect becomes_true(2s, () => tab.count(css("dialog")) == 0)
    }
    :other_cell => tab.click(css("td", text: "0.020"))
    :heading => tab.click("Margin")
    :form => {
      tab.click("Km from A")
      expect tab.is_focused("Km from A")
    }
    :words => tab.click(css("dialog h2"))
  }
}

// The window is too low to show the lines under the table.
test "however an entry is left, it counts in the verdict or a notice in view says that it doesn't" {
  set_time_limit(240s)
  exit = Exit.all[each(0..Exit.all.size)]
  tab = open_link(25, 25, link: Example.blank.plan().link)
  tab.resize(1280, 400)
  for (column, text, words) in [
    (1, "130.25", ground_words),
    (2, "x", trees_words),
    (1, "160", ""),
  ] {
    tab.reload()
    tab.click("Points")
    type_over(tab, "0.010", column, text)
    leave_by(tab, exit)
    if words.is_empty() {
      expect verdict(tab) == "Link fails, 35.6 m short" and toasts_shown(tab) == []
      continue
    }

    expect toasts_shown(tab).size == 1
    notice = toasts_shown(tab)[0]
    expect notice.starts_with("“{text}” wasn't kept") and notice.ends_with(words)
    wait(1s)
    box = tab.bounding_box(css("[data-kind]"))
    expect box.y >= 0.0 and box.y + box.height <= 400.0 and tab.is_disabled("Undo")
  }
}

test "the notice comes just when the table refuses an entry, however that's spelled" {
  set_time_limit(120s)
  tab = open_level_table()
  for text in ["+130", "0130.0", "130.", "1.3e2", "\u{a0}130 ", "130.00", "130,0", ""] {
    type_over(tab, "0.500", 1, "1")
    tab.type(css("td input"), text)
    tab.click("Km from A")
    is_kept = saved_plan(tab).link.profile.points.has(Point { at: 0.5, ground: 130 })
    expect toasts_shown(tab).size == if is_kept { 0 } else { 1 }
    if is_kept { tab.press_in("Done", "ctrl+z") } else { tab.click(css("[data-kind] button")) }
  }
}

test "there's a notice if the entry's row goes while it's being typed" {
  tab = open_level_table()
  type_over(tab, "0.500", 1, "160")
  tab.store(:local, "plan", json.encode(Example.ridges.plan()))
  expect toasts_shown(tab) == ["“160” wasn't kept as the ground at 0.5 km. {ground_words}"]
  expect saved_plan(tab) == Example.ridges.plan()
}

test "there's one if the sheet closes on a point that hasn't been set" {
  set_time_limit(120s)
  tab = open_level_table()
  (field, text) = each(("Km from A", "6"), ("Elevation, m", "130.25"), ("Tree height, m", "30"))
  tab.type(field, text)
  tab.click("Done")
  expect toasts_shown(tab) == ["The new point wasn't kept, since Set point wasn't pressed."]
}

test "Escape drops such a point quietly, and one that's been set needs no notice" {
  tab = open_level_table()
  tab.type("Km from A", "6")
  tab.press("escape")
  expect tab.count(css("dialog")) == 0 and toasts_shown(tab) == []

  tab.click("Points")
  set_point(tab, "6", "101")
  tab.click("Done")
  expect toasts_shown(tab) == ["Set the point at 6 km."]
}

fn enter_over(tab: BrowserTab, at: Str, column: Int, text: Str) {
  type_over(tab, at, column, text)
  tab.press("enter")
}

test "a typed figure stays, though its row already showed it" {
  (lines, column, shown, neighbor) = each(
    ("0,100 0.1,160 0.2,100 12,100", 1, "130", "110"),
    ("0,100,0 0.1,100,60 0.2,100,0 12,100,0", 2, "30", "10"),
  )
  tab = open_survey(lines)
  tab.click("Points")
  enter_over(tab, "0.050", column, shown)
  enter_over(tab, "0.100", column, neighbor)
  expect first_cells(tab, column).words().list()[4] == "{shown}.0"
  expect verdict(tab) == "Link fails, 6.3 m short" and recommended(tab) == "A 32 m, B 5 m $3,700"
}

// On Two ridges, the row at 0.010 km isn't a point, and has ground of 182.1 and no trees.
test "whatever is typed beside a mast becomes a point in one step, however the cell is left" {
  set_time_limit(240s)
  choice = each(0..Exit.all.size + 2)
  tab = open_link(30, 28, link: Example.ridges.plan().link)
  for (column, text, point) in [
    (1, "182.1", Point { at: 0.01, ground: 182.1 }),
    (2, "0", Point { at: 0.01, ground: 182.1 }),
    (2, "7", Point { at: 0.01, ground: 182.1, trees: 7 }),
  ] {
    tab.reload()
    tab.click("Points")
    type_over(tab, "0.010", column, text)
    if Exit.all.get(choice) is some(exit) {
      leave_by(tab, exit)
    } else {
      tab.press(["enter", "tab"][choice - Exit.all.size])
    }

    expect saved_plan(tab).link.profile.points[1] == point and toasts_shown(tab) == []
    if tab.count(css("dialog")) > 0 { tab.click("Done") }
    tab.click("Undo")
    expect saved_plan(tab) == Example.ridges.plan() and tab.is_disabled("Undo")
  }
}

test "a cell that's only opened, or left with Escape, makes no place a point" {
  tab = open_ridges_at(2)
  for key in ["down", "f2", "enter", "0", "escape"] { tab.press(key) }
  tab.click("Done")
  expect tab.is_disabled("Undo")
}

test "typing the figure that a point already has is no step to undo" {
  tab = open_ridges_at(2)
  for key in ["0", "enter"] { tab.press(key) }
  tab.click("Done")
  expect tab.is_disabled("Undo") and toasts_shown(tab) == []
}

test "a typed landmark makes its place a point too, and can be erased" {
  tab = open_survey("0,100 0.1,160 0.2,100 12,100")
  tab.click("Points")
  enter_over(tab, "0.050", 4, "crag")
  enter_over(tab, "0.100", 1, "110")
  expect toasts_shown(tab) == ["Opened survey.csv."]
  expect first_cells(tab, 1).words().list()[4] == "130.0"
  expect verdict(tab) == "Link fails, 6.3 m short"
  expect pages.obstacle(tab).contains(": crag at 0.05 km")

  tab.click(css("td", text: "crag"))
  tab.press("delete")
  expect verdict(tab) == "Link fails, 6.3 m short"
  expect pages.obstacle(tab).contains(": Ground at 0.05 km")
}

test "the line under the table gives the range of a figure that's refused, typed or pasted" {
  tab = open_level_table()
  enter_over(tab, "0.500", 1, "9001")
  expect tab.value(css("td input")) == "9001"
  expect tab.is_visible("Ground: Enter from -500 to 9000 m.")

  tab.press("escape")
  tab.paste("Profile points", "9001")
  expect tab.is_visible("Nothing was changed. In 0.500, Ground: Enter from -500 to 9000 m.")
  expect tab.is_disabled("Undo")
}
