import test_tabs { BrowserTab, css }
import ./pages { antennas, open_link, point_at_path, saved_plan, spot_at, verdict }
import ./profile { Point }

with test_tabs

fn drag(tab: BrowserTab, aims: [(Int, F64)]) {
  for step, (at, elevation) in aims {
    point_at_path(tab, at, elevation)
    if step == 0 { tab.pointer_down() }
  }

  tab.pointer_up()
}

fn saved_point(tab: BrowserTab, at: Int) -> Point {
  land = saved_plan(tab).link.profile
  land.points[land.nearest(at)]
}

// A pixel is about 0.4 m.
fn is_about(height: profile.Tenths, meters: F64) -> Bool { (F64(height) - meters).abs() <= 0.4 }

test "Inspect reads out a point, and changes nothing" {
  tab = open_link(40, 20)
  at_the_knoll: List<Text> = [
    "5 km", "140.0 m", "105.0 m", "12.0 m", "0.0 m", "8.8 m", "13.7 m", "0.5 m to spare",
  ]
  expect tab.texts(css(".readout dd")) == at_the_knoll

  drag(tab, [(10_000, 150.0), (1960, 150.0)])
  expect tab.texts(css(".readout dd"))
    == ["1.96 km", "140.0 m", "80.0 m", "0.0 m", "0.0 m", "4.1 m", "9.4 m", "46.4 m to spare"]
  expect tab.is_disabled("Undo")

  tab.hover("Swap ends")
  expect tab.texts(css(".readout dd")) == at_the_knoll
}

test "a hill rises by as much as the pointer has, however it got there" {
  tab = open_link(40, 20)
  tab.click("Hills")
  drag(tab, [(5000, 80.0), (5000, 140.0), (5000, 90.0)])
  expect is_about(saved_point(tab, 5000).ground, 115.0)
    and verdict(tab).starts_with("Link fails, 9.")
  tab.click("Undo")
  expect verdict(tab) == "Link passes, 0.5 m to spare" and tab.is_disabled("Undo")
}

test "the ground follows a stroke, and becomes the obstacle" {
  tab = open_link(40, 20)
  tab.click("Ground")
  drag(tab, [(9000, 70.0), (11_000, 130.0), (13_000, 130.0), (14_000, 90.0)])
  expect is_about(saved_point(tab, 12_000).ground, 130.0) and saved_point(tab, 5000).ground == 105
  expect tab.has_text(css(".obstacle"), "Ground at 11")
}

test "trees are felled and planted" {
  tab = open_link(40, 20)
  tab.click("Trees")
  drag(tab, [(4000, 45.0), (6000, 45.0)])
  expect saved_point(tab, 5000).trees == 0
  drag(tab, [(14_000, 125.0), (16_000, 125.0)])
  expect is_about(saved_point(tab, 15_000).top(), 125.0)
  expect tab.has_text(css(".obstacle"), "Trees at 1")
}

test "an antenna can still be dragged while a brush is chosen" {
  tab = open_link(40, 20)
  before = saved_plan(tab).link
  tab.click("Ground")

  // The earth's curve draws 147.2 m at 2 km level with 150 m at the mast.
  drag(tab, [(0, 140.0), (2000, 147.2)])
  expect antennas(tab) == ["50 m", "20 m"] and saved_plan(tab).link == before
}

test "a stroke that's interrupted leaves the ground as it was" {
  tab = open_link(40, 20)
  tab.click("Ground")
  (from, to) = (spot_at(tab, 9000, 150.0), spot_at(tab, 11_000, 170.0))
  tab.finger_down(css("#path-chart"), from.x, from.y)
  tab.finger_move(css("#path-chart"), to.x, to.y)
  expect verdict(tab).starts_with("Link fails")
  tab.cancel_touch()
  expect verdict(tab) == "Link passes, 0.5 m to spare" and tab.is_disabled("Undo")
}
