import json
import test_tabs { BrowserTab, becomes_true, css, wait }
import ./examples { Example }
import ./pages {
  allow, ground_words, obstacle, open_example, open_link, open_survey, open_wood, recommended,
  saved_plan, trees_words, verdict,
}
import ./profile { Point }
import ./samples { link_over, valley }

with test_tabs

// The table is in order of distance, unless it's sorted by the column with the heading `by`.
fn open_table(tab: BrowserTab, by: Str = "") -> BrowserTab {
  tab.click("Points")
  if by != "" { tab.click(by) }
  tab
}

type Column = km | ground | trees | margin | landmark

fn go_to(tab: BrowserTab, at: Str, column: Column) {
  tab.click(css("td", text: at))
  for _ in 0..Int(column) { tab.press("right") }
}

// This leaves the entry open.
fn type_over(tab: BrowserTab, at: Str, column: Column, text: Str) {
  go_to(tab, at, column)
  for key in text.chars { tab.press("{key}") }
}

fn enter_over(tab: BrowserTab, at: Str, column: Column, text: Str) {
  type_over(tab, at, column, text)
  tab.press("enter")
}

// Fills in the fields that are given, and presses the button.
fn set_point(tab: BrowserTab, at: Str, ground: Str = "", trees: Str = "", name: Str = "") {
  tab.type("Km from A", at)
  if ground != "" { tab.type("Elevation, m", ground) }
  if trees != "" { tab.type("Tree height, m", trees) }
  if name != "" { tab.type("Name", name) }
  tab.click("Set point")
}

type Exit = done | outside | finger_on_done | swipe | other_cell | heading | form | words

fn leave_by(tab: BrowserTab, exit: Exit) {
  match exit {
    :done => tab.click("Done")
    :outside => click_outside(tab)
    :finger_on_done => tab.tap("Done")
    :swipe => {
      tab.finger_down(css("dialog h2"), 10.0, 10.0)
      tab.finger_move(css("dialog h2"), 600.0, 10.0)
      tab.finger_up()
      expect becomes_true(2s, () => tab.count(css("dialog")) == 0)
    }
    :other_cell => tab.click(css("td", text: "0.020"))
    :heading => tab.click("Margin")
    :form => {
      tab.click("Km from A")
      expect tab.is_focused("Km from A")
    }
    :words => tab.click(css("dialog h2"))
  }
}

fn click_outside(tab: BrowserTab) {
  tab.point_at(css("dialog"), -200.0, 300.0)
  tab.pointer_down()
  tab.pointer_up()
}

fn first_row(tab: BrowserTab) -> Text {
  tab.texts(css("tbody tr")).first_where(it => not it.is_empty()) else ""
}

fn first_cells(tab: BrowserTab, column: Column) -> Text {
  tab.texts(css("tbody td:nth-child({Int(column) + 1})"))[..7].join(" ")
}

fn toasts_shown(tab: BrowserTab) -> List<Text> {
  tab.texts(css("[data-kind]")).map(text => text.replace(" ×", ""))
}

test "the table gives each point's least margin" {
  tab = open_table(open_link(38, 20), by: "Margin")
  expect first_row(tab) == "5.000 105.0 12.0 -1.0 Knoll 0.0"
  expect tab.texts(css(".blocked")) == ["-1.0"]
}

test "an edit in a sorted table changes the right point" {
  tab = open_table(open_link(38, 20), by: "Margin")
  enter_over(tab, "5.000", :trees, "9")
  expect verdict(tab) == "Link passes, 2.0 m to spare"
  expect saved_plan(tab).link.profile.points
    .has(Point { at: 5, ground: 105, trees: 9, name: "Knoll" })
}

test "Undo works in the table, and Escape closes it" {
  tab = open_table(open_link(38, 20), by: "Margin")
  enter_over(tab, "5.000", :trees, "9")
  tab.press("ctrl+z")
  expect tab.is_visible("113 points. Link fails, 1.0 m short.")
  tab.press("escape")
  expect tab.count(css("dialog")) == 0
}

test "trees can't have a negative height" {
  tab = open_table(open_link(38, 20), by: "Margin")
  enter_over(tab, "5.000", :trees, "-9")
  expect tab.has_text(css("body"), "Enter from 0 to 500 m.") and tab.is_disabled("Undo")
}

test "a new point can become the obstacle" {
  tab = open_table(open_link(38, 20), by: "Margin")
  set_point(tab, "21")
  expect tab.is_visible("A point needs a distance and the ground's elevation.")

  set_point(tab, "21", "130", name: "Silo")
  expect tab.is_visible("The path is only 20 km long.")

  // The beam is at 139 m there, and the bulge and the zone need 27.5 m.
  set_point(tab, "10")
  expect verdict(tab) == "Link fails, 18.6 m short"
    and tab.has_text(css(".obstacle"), "Silo at 10 km")
  expect tab.value("Name") == ""
}

test "a point that only just clears isn't marked as blocked" {
  tab = open_table(open_link(40, 18), by: "Margin")
  expect first_row(tab) == "5.000 105.0 12.0 0.0 Knoll 0.0" and tab.count(css(".blocked")) == 0
}

test "a new point's trees count" {
  tab = open_table(open_link(38, 20), by: "Margin")
  set_point(tab, "10", "100", trees: "30")
  expect verdict(tab) == "Link fails, 18.6 m short"
}

test "a pasted block reaches each of its points, as one step" {
  tab = open_table(open_link(38, 20))
  before = saved_plan(tab)
  go_to(tab, "0.196", :ground)
  tab.paste("Profile points", "91\t3\n92\t4.5\n")

  points = saved_plan(tab).link.profile.points
  expect points[1..3]
    == [Point { at: 0.196, ground: 91, trees: 3 }, Point { at: 0.392, ground: 92, trees: 4.5 }]
  expect points[3..] == before.link.profile.points[3..]
  tab.press("ctrl+z")
  expect saved_plan(tab) == before
}

test "a point's distance can't be typed over" {
  tab = open_table(open_link(38, 20), by: "Margin")
  before = saved_plan(tab)
  enter_over(tab, "5.000", :km, "7")
  expect saved_plan(tab) == before
}

test "correcting a point's elevation keeps its trees and its name" {
  tab = open_table(open_link(38, 20), by: "Margin")
  set_point(tab, "5", "106")
  expect verdict(tab) == "Link fails, 2.0 m short"
  expect tab.has_text(css(".obstacle"), "Trees on Knoll at 5 km")
}

test "a point's trees are felled by typing 0" {
  tab = open_table(open_link(38, 20), by: "Margin")
  set_point(tab, "5", "105", trees: "0")
  expect saved_plan(tab).link.profile.points.has(Point { at: 5, ground: 105, name: "Knoll" })
}

test "a blank Tree height keeps the trees on a row beside a mast" {
  tab = open_table(open_survey("0,100,20 12,100,20", height: 40))
  set_point(tab, "0.05", "125")
  expect saved_plan(tab).link.profile.points.has(Point { at: 0.05, ground: 125, trees: 20 })
  expect verdict(tab) == "Link fails, 6.3 m short" and recommended(tab) == "A 47 m, B 26 m $7,300"
}

test "it keeps them where the table has no row too, and 0 still fells them" {
  tab = open_table(open_survey("0,100,20 12,100,20", height: 40))
  set_point(tab, "6.05", "115")
  expect verdict(tab) == "Link fails, 8.3 m short" and recommended(tab) == "A 48 m, B 49 m $9,700"

  tab.press("ctrl+z")
  set_point(tab, "6.05", "115", trees: "0")
  expect verdict(tab) == "Link passes, 6.7 m to spare"
}

// The first survey is filled in with trees of 12.0 at 6 km and 12.3 at 6.12 km, which makes 12.125.
// The second has points of its own on either side, which make exactly 12.1.
test "between two points, it keeps the trees on the straight line, rounded up" {
  (lines, trees, answer) = each(
    ("0,100,0 12,100,24", "12.2", "Link fails, 5.5 m short"),
    ("0,100,0 6,100,12 6.1,100,12.2 12,100,24", "12.1", "Link fails, 5.4 m short"),
  )
  tab = open_table(open_survey(lines, height: 40))
  set_point(tab, "6.05", "120")
  made = saved_plan(tab).link.profile.points.filter(point => point.at == 6.05)
  expect made.map(point => "{point.ground} {point.trees}") == ["120.0 {trees}"]
  expect verdict(tab) == answer and recommended(tab) == "A 45 m, B 46 m $9,100"
}

test "the table shows where a slope is short, and typing there makes a point" {
  tab = open_table(open_link(1, 1, link: valley()), by: "Margin")
  expect first_row(tab) == "0.100 498.0 0.0 -0.9 0.0"

  enter_over(tab, "0.100", :trees, "9")
  expect verdict(tab) == "Link fails, 9.9 m short"
  expect saved_plan(tab).link.profile.points[1] == Point { at: 0.1, ground: 498, trees: 9 }
}

test "the table gives each place's allowance, and an edit saves the figures as surveyed" {
  wood = open_wood()
  allow(wood, error: "1", growth: "0.5")
  tab = open_table(wood, by: "Margin")
  expect first_row(tab) == "5.000 100.0 20.0 -8.7 11.0"

  enter_over(tab, "5.000", :trees, "9")
  expect first_row(tab) == "5.000 100.0 9.0 2.3 11.0"
  expect saved_plan(tab).link.profile.points.has(Point { at: 5, ground: 100, trees: 9 })
}

// On Two ridges, the five rows after the one for 0 km aren't points.
test "a pasted figure is kept though its cell already showed it, and one Undo takes it all back" {
  tab = open_table(open_example(:ridges))
  go_to(tab, "0.000", :trees)
  tab.paste("Profile points", "0\n0\n0\n0\n0\n35\n0\n")
  expect first_cells(tab, :trees) == "0.0 0.0 0.0 0.0 0.0 35.0 0.0"
  tab.press("ctrl+z")
  expect saved_plan(tab) == Example.ridges.plan() and tab.is_disabled("Undo")
}

test "a pasted column of ground is kept whole, whichever of its figures is new" {
  set_time_limit(120s)
  tab = open_table(open_example(:ridges))
  go_to(tab, "0.000", :ground)
  shown = first_cells(tab, :ground).words().list().map(Text)
  for new in 0..7 {
    var column = copy shown
    column[new] = "250.0"
    tab.paste("Profile points", column.join("\n"))
    expect first_cells(tab, :ground) == column.join(" ")
    tab.press("ctrl+z")
  }
}

test "so is one figure that fills a block" {
  tab = open_table(open_example(:ridges))
  go_to(tab, "0.000", :trees)
  tab.paste("Profile points", "10")
  expect first_cells(tab, :trees) == "10.0 9.5 9.0 8.5 7.5 5.0 0.0"
  for _ in 0..3 { tab.press("shift+down") }
  tab.paste("Profile points", "9.5")
  enter_over(tab, "0.000", :trees, "0")
  expect first_cells(tab, :trees).starts_with("0.0 9.5 9.5 9.5 ")
}

// By ground, the table begins with mast B's foot and the place 10 m from it.
test "so is a paste that changes the table's order" {
  slope = link_over([Point { at: 0, ground: 900 }, Point { at: 2, ground: 0 }])
  tab = open_table(open_link(60, 1, link: slope), by: "Ground")
  go_to(tab, "2.000", :ground)
  tab.paste("Profile points", "600\n4.5")
  expect saved_plan(tab).link.places().reversed()[..2]
    == [Point { at: 2, ground: 600 }, Point { at: 1.99, ground: 4.5 }]
}

test "a paste that changes no cell still holds through a later edit" {
  tab = open_table(open_example(:ridges))
  go_to(tab, "0.000", :trees)
  tab.paste("Profile points", "0\n0\n0")
  for key in ["9", "enter"] { tab.press(key) }
  expect first_cells(tab, :trees) == "9.0 0.0 0.0 0.0 0.0 0.0 0.0"
}

test "a paste that's refused, or has no figure in it, makes no place a point" {
  set_time_limit(120s)
  (column, text) = each(
    (Column.trees, "0\n0\n0\n501"),
    (Column.trees, "0\n0.00"),
    (Column.trees, "0\n0\n".repeat(99)),
    (Column.landmark, "\n\n\n"),
    (Column.km, "0\n0.01"),
  )
  tab = open_table(open_example(:ridges))
  go_to(tab, "0.000", column)
  tab.paste("Profile points", text)
  expect tab.is_disabled("Undo")

  enter_over(tab, "0.000", :trees, "8")
  expect first_cells(tab, :trees) == "8.0 7.6 7.2 6.8 6.0 4.0 0.0"
}

test "Done or a click outside says that a figure wasn't kept, and what its column takes" {
  set_time_limit(120s)
  (column, text, words) = each(
    (Column.ground, "130.25", "“130.25” wasn't kept as the ground at 0.5 km. {ground_words}"),
    (Column.trees, "501", "“501” wasn't kept as the trees at 0.5 km. {trees_words}"),
  )
  tab = open_table(open_example(:blank))
  type_over(tab, "0.500", column, text)
  if each(true, false) { tab.click("Done") } else { click_outside(tab) }
  expect tab.count(css("dialog")) == 0 and toasts_shown(tab) == [words]
  expect saved_plan(tab) == Example.blank.plan() and tab.is_disabled("Undo")
}

test "Done keeps a figure that the table can take" {
  tab = open_table(open_example(:blank))
  type_over(tab, "0.500", :ground, "130.2")
  tab.click("Done")
  expect tab.count(css("dialog")) == 0 and toasts_shown(tab) == []
  expect verdict(tab) == "Link fails, 9.5 m short" and recommended(tab) == "A 36 m, B 4 m $4,000"
}

test "Escape drops an entry quietly" {
  tab = open_table(open_example(:blank))
  type_over(tab, "0.500", :ground, each("130.25", "130.2"))
  tab.press("escape")
  tab.click("Done")
  expect tab.count(css("dialog")) == 0 and toasts_shown(tab) == [] and tab.is_disabled("Undo")
}

// The window is too low to show the lines under the table.
test "however an entry is left, it counts in the verdict or a notice in view says that it doesn't" {
  set_time_limit(240s)
  exit = Exit.all[each(0..Exit.all.size)]
  tab = open_example(:blank)
  tab.resize(1280, 400)
  for (column, text, words) in [
    (Column.ground, "130.25", ground_words),
    (Column.trees, "x", trees_words),
    (Column.ground, "160", ""),
  ] {
    tab.reload()
    tab.click("Points")
    type_over(tab, "0.010", column, text)
    leave_by(tab, exit)
    if words.is_empty() {
      expect verdict(tab) == "Link fails, 35.6 m short" and toasts_shown(tab) == []
      continue
    }

    expect toasts_shown(tab).size == 1
    notice = toasts_shown(tab)[0]
    expect notice.starts_with("“{text}” wasn't kept") and notice.ends_with(words)
    wait(1s)
    box = tab.bounding_box(css("[data-kind]"))
    expect box.y >= 0.0 and box.y + box.height <= 400.0 and tab.is_disabled("Undo")
  }
}

test "the notice comes just when the table refuses an entry, however that's spelled" {
  set_time_limit(120s)
  tab = open_table(open_example(:blank))
  for text in ["+130", "0130.0", "130.", "1.3e2", "\u{a0}130 ", "130.00", "130,0", ""] {
    type_over(tab, "0.500", :ground, "1")
    tab.type(css("td input"), text)
    tab.click("Km from A")
    is_kept = saved_plan(tab).link.profile.points.has(Point { at: 0.5, ground: 130 })
    expect toasts_shown(tab).size == if is_kept { 0 } else { 1 }
    if is_kept { tab.press_in("Done", "ctrl+z") } else { tab.click(css("[data-kind] button")) }
  }
}

test "there's a notice if the entry's row goes while it's being typed" {
  tab = open_table(open_example(:blank))
  type_over(tab, "0.500", :ground, "160")
  tab.store(:local, "plan", json.encode(Example.ridges.plan()))
  expect toasts_shown(tab) == ["“160” wasn't kept as the ground at 0.5 km. {ground_words}"]
  expect saved_plan(tab) == Example.ridges.plan()
}

test "there's one if the sheet closes on a point that hasn't been set" {
  set_time_limit(120s)
  tab = open_table(open_example(:blank))
  (field, text) = each(("Km from A", "6"), ("Elevation, m", "130.25"), ("Tree height, m", "30"))
  tab.type(field, text)
  tab.click("Done")
  expect toasts_shown(tab) == ["The new point wasn't kept, since Set point wasn't pressed."]
}

test "Escape drops such a point quietly, and one that's been set needs no notice" {
  tab = open_table(open_example(:blank))
  tab.type("Km from A", "6")
  tab.press("escape")
  expect tab.count(css("dialog")) == 0 and toasts_shown(tab) == []

  tab.click("Points")
  set_point(tab, "6", "101")
  tab.click("Done")
  expect toasts_shown(tab) == ["Set the point at 6 km."]
}

test "a typed figure stays, though its row already showed it" {
  (lines, column, shown, neighbor) = each(
    ("0,100 0.1,160 0.2,100 12,100", Column.ground, "130", "110"),
    ("0,100,0 0.1,100,60 0.2,100,0 12,100,0", Column.trees, "30", "10"),
  )
  tab = open_table(open_survey(lines))
  enter_over(tab, "0.050", column, shown)
  enter_over(tab, "0.100", column, neighbor)
  expect first_cells(tab, column).words().list()[4] == "{shown}.0"
  expect verdict(tab) == "Link fails, 6.3 m short" and recommended(tab) == "A 32 m, B 5 m $3,700"
}

// On Two ridges, the row at 0.010 km isn't a point, and has ground of 182.1 and no trees.
test "whatever is typed beside a mast becomes a point in one step, however the cell is left" {
  set_time_limit(240s)
  choice = each(0..Exit.all.size + 2)
  tab = open_example(:ridges)
  for (column, text, point) in [
    (Column.ground, "182.1", Point { at: 0.01, ground: 182.1 }),
    (Column.trees, "0", Point { at: 0.01, ground: 182.1 }),
    (Column.trees, "7", Point { at: 0.01, ground: 182.1, trees: 7 }),
  ] {
    tab.reload()
    tab.click("Points")
    type_over(tab, "0.010", column, text)
    if Exit.all.get(choice) is some(exit) {
      leave_by(tab, exit)
    } else {
      tab.press(["enter", "tab"][choice - Exit.all.size])
    }

    expect saved_plan(tab).link.profile.points[1] == point and toasts_shown(tab) == []
    if tab.count(css("dialog")) > 0 { tab.click("Done") }
    tab.click("Undo")
    expect saved_plan(tab) == Example.ridges.plan() and tab.is_disabled("Undo")
  }
}

test "a cell that's only opened, or left with Escape, makes no place a point" {
  tab = open_table(open_example(:ridges))
  go_to(tab, "0.000", :trees)
  for key in ["down", "f2", "enter", "0", "escape"] { tab.press(key) }
  tab.click("Done")
  expect tab.is_disabled("Undo")
}

test "typing the figure that a point already has is no step to undo" {
  tab = open_table(open_example(:ridges))
  enter_over(tab, "0.000", :trees, "0")
  tab.click("Done")
  expect tab.is_disabled("Undo") and toasts_shown(tab) == []
}

test "a typed landmark makes its place a point too, and can be erased" {
  tab = open_table(open_survey("0,100 0.1,160 0.2,100 12,100"))
  enter_over(tab, "0.050", :landmark, "crag")
  enter_over(tab, "0.100", :ground, "110")
  expect toasts_shown(tab) == ["Opened survey.csv."]
  expect first_cells(tab, :ground).words().list()[4] == "130.0"
  expect verdict(tab) == "Link fails, 6.3 m short"
  expect obstacle(tab).contains(": crag at 0.05 km")

  tab.click(css("td", text: "crag"))
  tab.press("delete")
  expect verdict(tab) == "Link fails, 6.3 m short"
  expect obstacle(tab).contains(": Ground at 0.05 km")
}

test "the line under the table gives the range of a figure that's refused, typed or pasted" {
  tab = open_table(open_example(:blank))
  enter_over(tab, "0.500", :ground, "9001")
  expect tab.value(css("td input")) == "9001"
  expect tab.is_visible("Ground: Enter from -500 to 9000 m.")

  tab.press("escape")
  tab.paste("Profile points", "9001")
  expect tab.is_visible("Nothing was changed. In 0.500, Ground: Enter from -500 to 9000 m.")
  expect tab.is_disabled("Undo")
}
