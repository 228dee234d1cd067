import json
import test_tabs { BrowserTab, css, open_blank_tab, open_tab }
import ./examples { Example }
import ./link { Link }
import ./pages { allow, antennas, enter, open_link, recommended, verdict }
import ./profile { Kilometers, Point, Tenths }
import ./samples { link_over, thin, valley }
import ./scale { whole }

with test_tabs

test "the page opens on a link that needs work, and offers the fix" {
  tab = open_tab("/")
  expect verdict(tab) == "Link fails, 12.5 m short"
  expect tab.has_text(css(".obstacle"), "Trees near Miller's Ridge at 8 km")
  expect recommended(tab) == "A 52 m, B 28 m $16,080"

  tab.click("Use these heights")
  expect verdict(tab) == "Link passes, 0.1 m to spare" and antennas(tab) == ["52 m", "28 m"]
}

test "a saved plan that can't be read gives way to the first example" {
  tab = open_blank_tab()
  tab.store(:local, "plan", `{"link":7}`)
  tab.visit("/")
  expect verdict(tab) == "Link fails, 12.5 m short"
}

test "the page fits its window, and the picture keeps still as the verdict changes" {
  set_time_limit(120s)
  tab = open_tab("/")
  tab.resize(each(340, 800, 1024, 1280), 800)
  tab.focus("Antenna A")
  before = tab.bounding_box(css("#path-chart"))
  for key in ["pageup", "pageup", "end"] {
    tab.press(key)
    expect tab.bounding_box(css("#path-chart")) == before
    expect not tab.overflows_horizontally(css("html"))
  }
}

test "random clicking and typing breaks nothing" {
  set_time_limit(180s)
  open_tab("/").run_random_steps(80)
}

fn largest_link() -> Link {
  points = List.filled_by(5000, i => Point {
    at: Kilometers.units(i * 30),
    ground: Tenths.units(if i == 0 or i == 4999 { 9000 } else { i % 700 }),
    trees: 20,
  })

  var link = link_over(points, airs: List.filled(6, thin))
  (link.a.height, link.b.height) = (500, 500)
  link
}

// Half way, a k of 1/5 lifts the ground by 2,206 m. The beam is some 900 m above it.
test "the largest link is judged with the fraction that bends it most" {
  set_time_limit(120s)
  tab = open_link(100, 100, link: largest_link())
  enter(tab, "k factor of air 6", "199/995")
  expect verdict(tab) == "Link fails, 1316.7 m short"
  expect tab.has_text(css(".obstacle"), "(k = 199/995)")
}

// The 20 m trees at mast A's foot are level with its antenna in year 16. By year 96 they're 500 m.
test "the largest link is judged with the largest allowances" {
  set_time_limit(120s)
  tab = open_link(100, 101, link: largest_link())
  allow(tab, error: "50", growth: "5", mature: "500", life: "100")
  expect verdict(tab) == "Link fails, 400.0 m short"
  expect recommended(tab) == "A 500 m, B 500 m $200,000"
  expect tab.texts(css(".lifetime")) == ["First fails in year 17: Trees at 0 km."]
  expect tab.texts(css(".readout dd"))[4] == "480.0 m"
}

test "the largest link that can be entered is judged, and can be shaped" {
  set_time_limit(120s)
  tab = open_link(100, 100, link: largest_link())
  expect verdict(tab).starts_with("Link passes")
  tab.click("Hills")
  tab.point_at(css("#path-chart"), 428.0, 400.0)
  tab.pointer_down()
  for step in 1..=20 {
    tab.point_at(css("#path-chart"), 428.0, 400.0 - 10.0 * F64(step))
  }

  tab.pointer_up()
  expect verdict(tab).starts_with("Link fails")

  // The obstacle's place in the list is far past the end of the next profile.
  tab.click("Examples")
  tab.click("Two ridges, 24 km")
  expect verdict(tab) == "Link fails, 12.5 m short" and tab.texts(css(".pinch")) == ["12.5 m short"]
}

const unreadable = "The plan that's kept in this browser can't be read, so this is an example. Your next change will replace it."

test "the planner is told when an example stands in for her plan" {
  tab = open_blank_tab()
  tab.store(:local, "plan", `{"link":7}`)
  tab.visit("/")
  expect tab.is_visible(unreadable)
  tab.press_in("Antenna A", "up")
  expect not tab.is_visible(unreadable)
}

test "whatever is in storage, the page shows that plan or says that it can't" {
  set_time_limit(120s)
  sound = json.encode(Example.flats.plan())
  for stored in [
    sound,
    "",
    "null",
    sound.first_bytes(sound.size / 2),
    sound.replace(`"k":0.67`, `"k":0.01`),
    sound.replace(`"heights":{"a":50`, `"heights":{"a":91`),
  ] {
    tab = open_blank_tab()
    tab.store(:local, "plan", stored)
    tab.visit("/")
    is_hers = tab.texts(css(".mast-name")).has("A · North Bluff")
    expect is_hers == (stored == sound) and tab.is_visible(unreadable) == not is_hers

    // The same goes for what another tab writes.
    tab.store(:local, "plan", sound)
    expect not tab.is_visible(unreadable)
    tab.store(:local, "plan", stored)
    expect tab.is_visible(unreadable) == not is_hers
    tab.close()
  }
}

test "a first visit has no plan to warn of" { expect not open_tab("/").is_visible(unreadable) }

// At 0.1 km the beam is 3 m above the slope. The bulge is 0.29 m, and the zone's radius is 3.53 m.
test "a link fails if its beam cuts the slope below a mast" {
  tab = open_link(1, 1, link: valley())
  expect verdict(tab) == "Link fails, 0.9 m short"
  expect tab.has_text(css(".obstacle"), "Ground at 0.1 km")
  expect recommended(tab) == "A 2 m, B 2 m $400"
  tab.click("Swap ends")
  expect verdict(tab) == "Link fails, 0.9 m short"
  tab.click("Use these heights")
  expect verdict(tab) == "Link passes, 0.1 m to spare"
}

test "a click lands though the entry before it leaves no pair that passes" {
  tab = open_tab("/")
  tab.resize(800, 800)
  tab.type(css("#mast-a [name=height]"), "7")
  tab.click(css("#mast-a form button"))
  expect tab.is_visible("Enter the heights that are taken.")
}

test "the fields keep still as their entries change the charts and the recommendation" {
  set_time_limit(120s)
  tab = open_tab("/")
  tab.resize(each(340, 800, 1024, 1280), 800)
  (field, button) = (css("#mast-a [name=height]"), css("#mast-a form button"))
  tab.click(button)
  tab.focus(field)
  before = tab.bounding_box(button)
  for height in ["7", "500", "70"] {
    enter(tab, field, height)
    expect tab.bounding_box(button) == before
  }
}

test "the page keeps still as allowances are entered, and as the first failure changes" {
  set_time_limit(240s)
  tab = open_tab("/")
  tab.resize(each(340, 410, 570, 800, 1024, 1200, 1280), 800)
  before = layout(tab)
  allow(tab, growth: "0.25", mature: "125.5", life: "100")
  expect layout(tab) == before
  allow(tab, error: "10.5")
  expect layout(tab) == before
  for end in ["A", "B"] {
    tab.press_in("Antenna {end}", "end")
    expect layout(tab) == before and not tab.overflows_horizontally(css("html"))
  }
}

// How far below the heading the picture and the fields are, however the page is scrolled.
fn layout(tab: BrowserTab) -> List<Int> {
  top = tab.bounding_box(css("h1")).y
  ["#path-chart", "#allowances", "#mast-a"].map(part => whole(tab.bounding_box(css(part)).y - top))
}
