import test_tabs { BrowserTab, css }
import ./pages { allow, open_link, open_wood, saved_plan, verdict }
import ./samples { valley }

with test_tabs

// Opens the table with the tightest point first.
fn open_table() -> BrowserTab {
  tab = open_link(38, 20)
  tab.click("Points")
  tab.click("Margin")
  tab
}

fn first_row(tab: BrowserTab) -> Text {
  tab.texts(css("tbody tr")).first_where(it => not it.is_empty()) else ""
}

test "the table gives each point's least margin" {
  tab = open_table()
  expect first_row(tab) == "5.000 105.0 12.0 -1.0 Knoll 0.0"
  expect tab.texts(css(".blocked")) == ["-1.0"]
}

test "an edit in a sorted table changes the right point" {
  tab = open_table()
  tab.click(css("td", text: "12.0"))
  tab.press("9")
  tab.press("enter")
  expect verdict(tab) == "Link passes, 2.0 m to spare"
  expect saved_plan(tab).link.profile.points
    .has(Point { at: 5, ground: 105, trees: 9, name: "Knoll" })
}

test "Undo works in the table, and Escape closes it" {
  tab = open_table()
  tab.click(css("td", text: "12.0"))
  for key in ["9", "enter", "ctrl+z"] { tab.press(key) }
  expect tab.is_visible("113 points. Link fails, 1.0 m short.")
  tab.press("escape")
  expect tab.count(css("dialog")) == 0
}

test "trees can't have a negative height" {
  tab = open_table()
  tab.click(css("td", text: "12.0"))
  for key in ["-", "9", "enter"] { tab.press(key) }
  expect tab.has_text(css("body"), "Enter from 0 to 500 m.") and tab.is_disabled("Undo")
}

test "a new point can become the obstacle" {
  tab = open_table()
  tab.type("Km from A", "21")
  tab.click("Set point")
  expect tab.is_visible("A point needs a distance and the ground's elevation.")

  tab.type("Elevation, m", "130")
  tab.type("Name", "Silo")
  tab.click("Set point")
  expect tab.is_visible("The path is only 20 km long.")

  // The beam is at 139 m there, and the bulge and the zone need 27.5 m.
  tab.type("Km from A", "10")
  tab.click("Set point")
  expect verdict(tab) == "Link fails, 18.6 m short"
    and tab.has_text(css(".obstacle"), "Silo at 10 km")
  expect tab.value("Name") == ""
}

test "a point that only just clears isn't marked as blocked" {
  tab = open_link(40, 18)
  tab.click("Points")
  tab.click("Margin")
  expect first_row(tab) == "5.000 105.0 12.0 0.0 Knoll 0.0" and tab.count(css(".blocked")) == 0
}

test "a new point's trees count" {
  tab = open_table()
  tab.type("Km from A", "10")
  tab.type("Elevation, m", "100")
  tab.type("Tree height, m", "30")
  tab.click("Set point")
  expect verdict(tab) == "Link fails, 18.6 m short"
}

test "a pasted block reaches each of its points, as one step" {
  tab = open_link(38, 20)
  before = saved_plan(tab)
  tab.click("Points")
  tab.click(css("td", text: "98.0"))
  tab.paste("Profile points", "91\t3\n92\t4.5\n")

  points = saved_plan(tab).link.profile.points
  expect points[1..3]
    == [Point { at: 0.196, ground: 91, trees: 3 }, Point { at: 0.392, ground: 92, trees: 4.5 }]
  expect points[3..] == before.link.profile.points[3..]
  tab.press("ctrl+z")
  expect saved_plan(tab) == before
}

test "a point's distance can't be typed over" {
  tab = open_table()
  before = saved_plan(tab)
  tab.click(css("td", text: "5.000"))
  for key in ["7", "enter"] { tab.press(key) }
  expect saved_plan(tab) == before
}

test "correcting a point's elevation keeps its trees and its name" {
  tab = open_table()
  tab.type("Km from A", "5")
  tab.type("Elevation, m", "106")
  tab.click("Set point")
  expect verdict(tab) == "Link fails, 2.0 m short"
  expect tab.has_text(css(".obstacle"), "Trees on Knoll at 5 km")
}

test "a point's trees are felled by typing 0" {
  tab = open_table()
  tab.type("Km from A", "5")
  tab.type("Elevation, m", "105")
  tab.type("Tree height, m", "0")
  tab.click("Set point")
  expect saved_plan(tab).link.profile.points.has(Point { at: 5, ground: 105, name: "Knoll" })
}

test "the table shows where a slope is short, and typing there makes a point" {
  tab = open_link(1, 1, link: valley())
  tab.click("Points")
  tab.click("Margin")
  expect first_row(tab) == "0.100 498.0 0.0 -0.9 0.0"

  tab.click(css("td", text: "0.100"))
  for key in ["right", "right", "9", "enter"] { tab.press(key) }
  expect verdict(tab) == "Link fails, 9.9 m short"
  expect saved_plan(tab).link.profile.points[1] == Point { at: 0.1, ground: 498, trees: 9 }
}

test "the table gives each place's allowance, and an edit saves the figures as surveyed" {
  tab = open_wood()
  allow(tab, error: "1", growth: "0.5")
  tab.click("Points")
  tab.click("Margin")
  expect first_row(tab) == "5.000 100.0 20.0 -8.7 11.0"

  tab.click(css("td", text: "20.0"))
  for key in ["9", "enter"] { tab.press(key) }
  expect first_row(tab) == "5.000 100.0 9.0 2.3 11.0"
  expect saved_plan(tab).link.profile.points.has(Point { at: 5, ground: 100, trees: 9 })
}
