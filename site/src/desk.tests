import json
import test_tabs { BrowserTab, css, open_tab }
import ./examples { Example }
import ./link { Pair }
import ./pages {
  antennas, bring_back, drop, earlier_plans, open_link, pick_example, point_at_path, saved_plan,
  spot_at, verdict,
}
import ./samples { lake }

with test_tabs

// Mast A stands at 100 m. This leaves the pointer down.
fn pull_antenna_a(tab: BrowserTab, from: F64, to: F64) {
  point_at_path(tab, 0, 100.0 + from)
  tab.pointer_down()
  point_at_path(tab, 0, 100.0 + (from + to) / 2.0)
  point_at_path(tab, 300, 100.0 + to)
}

test "the verdict follows a drag, which is one step to undo" {
  tab = open_link(30, 20)
  expect verdict(tab) == "Link fails, 7.0 m short"
  expect tab.texts(css(".obstacle"))
    == ["Controlling obstacle: Trees on Knoll at 5 km, in Sub-refractive air (k = 0.67)."]

  pull_antenna_a(tab, 30.0, 42.0)
  expect verdict(tab) == "Link passes, 2.0 m to spare"
  tab.pointer_up()
  point_at_path(tab, 0, 110.0)
  expect antennas(tab) == ["42 m", "20 m"]

  tab.click("Undo")
  expect antennas(tab) == ["30 m", "20 m"] and tab.is_disabled("Undo")
  tab.press("ctrl+shift+z")
  expect antennas(tab) == ["42 m", "20 m"] and tab.is_disabled("Redo")
}

test "an antenna stops at the ends of its mast" {
  tab = open_link(30, 20)
  point_at_path(tab, 20_000, 140.0)
  tab.pointer_down()
  point_at_path(tab, 20_000, 200.0)
  expect antennas(tab) == ["30 m", "60 m"]
  point_at_path(tab, 20_000, 60.0)
  expect antennas(tab) == ["30 m", "1 m"]
}

test "a drag goes on outside its chart, and ends there" {
  set_time_limit(120s)
  tab = open_link(30, 20)
  is_on_antenna = each(true, false)
  if is_on_antenna {
    point_at_path(tab, 0, 130.0)
  } else {
    tab.point_at(css("#trade-chart"), 100.0, 100.0)
  }

  tab.pointer_down()
  tab.point_at(css(".toolbar"), 5.0, 5.0)
  tab.pointer_up()
  expect saved_plan(tab).heights.at(if is_on_antenna { :a } else { :b }) == 60
}

test "Escape or Undo takes back a drag that's under way" {
  tab = open_link(30, 20)
  pull_antenna_a(tab, 30.0, 42.0)
  tab.press(each("escape", "ctrl+z"))
  point_at_path(tab, 0, 150.0)
  tab.pointer_up()
  expect antennas(tab) == ["30 m", "20 m"] and tab.is_disabled("Undo")
}

test "a finger drags an antenna, unless it's interrupted" {
  tab = open_link(30, 20)
  (from, to) = (spot_at(tab, 0, 130.0), spot_at(tab, 0, 150.0))
  tab.finger_down(css("#path-chart"), from.x, from.y)
  tab.finger_move(css("#path-chart"), to.x, to.y)
  expect antennas(tab) == ["50 m", "20 m"]
  tab.cancel_touch()
  expect antennas(tab) == ["30 m", "20 m"]
}

test "the keys move an antenna, and holding one down is one step" {
  tab = open_link(30, 20)
  tab.press_in("Antenna B", "pageup")
  tab.key_down("down")
  for _ in 0..3 { tab.key_repeat("down") }
  tab.key_up("down")
  expect antennas(tab) == ["30 m", "26 m"]
  tab.press("ctrl+z")
  expect antennas(tab) == ["30 m", "30 m"]
}

test "swapping the ends keeps the verdict and the obstacle" {
  tab = open_link(each(39, 40), 20)
  before = verdict(tab)
  tab.click("Swap ends")
  expect verdict(tab) == before
  expect tab.has_text(css(".obstacle"), "Trees on Knoll at 15 km")
  expect tab.texts(css(".mast-name")) == ["A · East", "B · West"] and antennas(tab)[0] == "20 m"
}

test "an example can be undone, and the plan outlasts a reload" {
  tab = open_link(30, 20)
  tab.click("Examples")
  tab.click("Salt flats, 48 km")
  expect saved_plan(tab) == Example.flats.plan()
  tab.click("Undo")
  tab.reload()
  expect verdict(tab) == "Link fails, 7.0 m short"
}

test "picking the example that's already there is no step, and leaves Redo alone" {
  tab = open_tab("/")
  pages.enter(tab, css("#mast-a [name=antenna]"), "41")
  tab.click("Undo")
  pick_example(tab, :ridges)
  expect tab.is_disabled("Undo")
  tab.click("Redo")
  expect antennas(tab) == ["41 m", "28 m"]
}

test "another tab's change ends a drag, and can't be undone from here" {
  tab = open_link(30, 20)
  tab.press_in("Antenna B", "up")
  other = open_tab("/")
  pull_antenna_a(tab, 30.0, 42.0)
  other.press_in("Antenna B", "end")
  tab.pointer_up()
  expect antennas(tab) == ["30 m", "60 m"] and tab.is_disabled("Undo")
}

test "the page goes on working when nothing can be saved" {
  tab = open_link(30, 20)
  tab.set_storage_full(true)
  tab.press_in("Antenna A", "end")
  tab.press_in("Antenna A", "down")
  expect antennas(tab) == ["59 m", "20 m"]
}

test "a key that's pressed during a drag keeps the drag, as a step of its own" {
  tab = open_link(30, 20)
  pull_antenna_a(tab, 30.0, 42.0)
  tab.press_in("Antenna B", "pagedown")
  point_at_path(tab, 0, 150.0)
  tab.pointer_up()
  expect antennas(tab) == ["42 m", "10 m"]
  tab.press("home")
  expect antennas(tab) == ["42 m", "1 m"]
  for _ in 0..2 { tab.click("Undo") }
  expect antennas(tab) == ["42 m", "20 m"]
}

test "a second finger takes over, and what the first one did is kept" {
  tab = open_link(30, 20)
  chart = css("#path-chart")
  (a, b) = (spot_at(tab, 0, 130.0), spot_at(tab, 20_000, 140.0))
  tab.finger_down(chart, a.x, a.y)
  tab.finger_move(chart, a.x, spot_at(tab, 0, 150.0).y)
  tab.finger_down(chart, b.x, b.y, finger: 2)
  tab.finger_move(chart, a.x, spot_at(tab, 0, 110.0).y)
  tab.finger_up()
  tab.finger_move(chart, b.x, spot_at(tab, 20_000, 160.0).y, finger: 2)
  tab.finger_up(finger: 2)
  expect antennas(tab) == ["50 m", "40 m"] and saved_plan(tab).heights == Pair { a: 50, b: 40 }
}

test "Redo during a drag isn't overwritten when the pointer is let go" {
  tab = open_link(30, 20)
  tab.press_in("Antenna B", "up")
  tab.press("ctrl+z")
  pull_antenna_a(tab, 30.0, 42.0)
  tab.press("ctrl+shift+z")
  tab.pointer_up()
  expect antennas(tab) == ["30 m", "21 m"]
}

test "the last 200 changes can be undone" {
  set_time_limit(180s)
  var tall = samples.link_over(samples.knoll)
  tall.a.height = 300
  tab = open_link(10, 20, link: tall)
  tab.focus("Antenna A")
  for _ in 0..201 { tab.press("up") }
  for _ in 0..200 { tab.press("ctrl+z") }
  expect antennas(tab) == ["11 m", "20 m"] and tab.is_disabled("Undo")
}

test "the browser's key for Back doesn't lower the antenna" {
  tab = open_link(40, 20)
  tab.press_in("Antenna A", "alt+left")
  expect antennas(tab) == ["40 m", "20 m"]
}

test "a key that's held with Alt, Ctrl or Meta is left to the browser" {
  tab = open_link(40, 20)
  modifier = each("alt", "ctrl", "meta")
  for key in ["up", "down", "left", "right", "pageup", "pagedown", "home", "end"] {
    tab.press_in("Antenna B", "{modifier}+{key}")
    expect antennas(tab) == ["40 m", "20 m"]
  }
}

test "a plan that an example replaces in another tab can be brought back after a reload" {
  tab = open_tab("/")
  tab.press_in("Antenna A", "end")
  other = open_tab("/")
  pick_example(other, :flats)
  pick_example(other, :forest)
  other.close()
  tab.reload()

  entry = "Ashby to Brook End, 24 km A 70 m, B 28 m"
  expect earlier_plans(tab) == [entry]
  bring_back(tab, entry)
  expect verdict(tab) == "Link passes, 5.2 m to spare"
  tab.click("Undo")
  expect saved_plan(tab) == Example.forest.plan() and earlier_plans(tab) == [entry]
}

type Replacement = example | plan_file | survey | earlier_plan

test "however a plan is replaced, and in whichever tab, it comes back whole" {
  set_time_limit(180s)
  tab = open_link(30, 20)
  pick_example(tab, :forest)
  other = open_tab("/")
  tab.click("Swap ends")
  mine = saved_plan(tab)

  actor = each(tab, other)
  match each(Replacement.example, :plan_file, :survey, :earlier_plan) {
    :example => pick_example(actor, :forest)
    :plan_file => drop(actor, "flats.json", json.encode(Example.flats.plan()))
    :survey => drop(actor, "lake.csv", lake)
    :earlier_plan => bring_back(actor, "West to East, 20 km A 30 m, B 20 m")
  }

  expect saved_plan(tab) != mine and earlier_plans(tab) == earlier_plans(other)
  other.close()
  tab.reload()
  bring_back(tab, earlier_plans(tab)[0])
  expect saved_plan(tab) == mine
}
