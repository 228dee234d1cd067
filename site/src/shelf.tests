import test_tabs { BrowserTab, css, open_tab, wait }
import ./link { Pair }
import ./mast { Span }
import ./pages { bring_back, drop, enter, open_link, pick_example, saved_plan }
import ./samples { lake, survey_of }

with test_tabs

fn ridges_at(height: Int) -> Text { "Ashby to Brook End, 24 km A {height} m, B 28 m" }

test "the last five are listed, newest first and none twice" {
  set_time_limit(120s)
  tab = open_tab("/")
  for height in 61..=66 {
    pick_example(tab, :ridges)
    enter(tab, css("#mast-a [name=antenna]"), "{height}")
  }

  pick_example(tab, :flats)
  expect pages.earlier_plans(tab) == [66, 65, 64, 63, 62].map(ridges_at)
  for height in [63, 65] { bring_back(tab, ridges_at(height)) }
  expect pages.earlier_plans(tab) == [63, 66, 65, 64, 62].map(ridges_at)
}

test "a pair of heights is much nearer to its own sites than to the next plan's" {
  tab = open_tab("/")
  for height in 61..=63 { open_ridges(tab, height) }
  tab.click("Earlier plans")
  wait(1s)
  [newer, older] = [62, 61].map(
    height => tab.bounding_box(css(".earlier", text: ridges_at(height)))
  ) else panic("there are two")
  heights = tab.bounding_box(css(".earlier small", text: "A 62 m, B 28 m"))
  expect heights.y > newer.y and older.y - (heights.y + heights.height) >= 14.0
}

test "an untouched example isn't kept, nor is a plan that hasn't been replaced" {
  tab = open_tab("/")
  for example in Example.all { pick_example(tab, example) }
  drop(tab, "lake.csv", lake)
  tab.click("Swap ends")
  drop(tab, "same.json", json.encode(saved_plan(tab)))
  drop(tab, "late.csv", survey_of("1,0"))
  tab.click("Earlier plans")
  expect tab.is_visible("None yet. A plan is kept here when an example or a file replaces it.")
}

test "a tab that has missed another's changes doesn't lose them to an example" {
  tab = open_tab("/")
  var mine = Example.ridges.plan(), kept = Earlier()
  mine.move_antenna(:a, 61)
  kept.add(mine)
  mine.move_antenna(:a, 62)
  tab.store(:local, earlier_key, json.encode(kept), is_heard: false)
  tab.store(:local, plan_key, json.encode(mine), is_heard: false)
  pick_example(tab, :flats)
  expect pages.earlier_plans(tab) == [62, 61].map(ridges_at)
}

test "the page says so if the earlier plans can't be read, and still keeps the next" {
  tab = open_link(30, 20)
  tab.store(:local, earlier_key, `{"plans":[7]}`)
  tab.click("Earlier plans")
  expect tab.is_visible("The earlier plans in this browser can't be read.")
  tab.press("escape")
  pick_example(tab, :flats)
  expect pages.earlier_plans(tab) == ["West to East, 20 km A 30 m, B 20 m"]
}

const unsaved = "Your changes couldn't be saved on this device."

fn no_room_for(heights: [Int]) -> Text {
  names = heights.map(height => "Ashby to Brook End, 24 km (A {height} m, B 28 m)")
  "The browser is out of room, so Earlier plans can't keep {names.join(" or ")}."
}

// Leaves this many thousand characters of Chromium's storage for the page. Two ridges takes six.
fn open_with_room(thousands: Int) -> BrowserTab {
  tab = open_tab("/")

  // Asking about layout moves the test to Chromium.
  _ = tab.bounding_box(css("body"))
  tab.store(:local, "ballast", "x".repeat(5 * 1024 * 1024 - thousands * 1000))
  tab
}

// Opens Two ridges from a file. Each taken stretch adds 20 characters.
fn open_ridges(tab: BrowserTab, height: Int, stretches: Size = 0) {
  var link = Example.ridges.plan().link
  link.a.taken = List.filled(stretches, Span { from: 10, to: 11 })
  drop(tab, "{height}.json", json.encode(Plan(link, Pair { a: height, b: 28 })))
}

test "earlier plans give way to a larger plan, oldest first, and the page says so" {
  tab = open_with_room(29)
  for height in 61..=64 { open_ridges(tab, height) }
  expect pages.earlier_plans(tab) == [63, 62, 61].map(ridges_at)

  open_ridges(tab, 65, stretches: 300)
  wait(10m)
  expect tab.is_visible(no_room_for([62, 61])) and not tab.has_text(css("body"), unsaved)
  tab.reload()
  expect pages.earlier_plans(tab) == [64, 63].map(ridges_at) and saved_plan(tab).heights.a == 65
}

test "earlier plans give way to a change that replaces nothing, such as an Undo" {
  tab = open_with_room(28)
  open_ridges(tab, 61)
  open_ridges(tab, 62, stretches: 300)
  pick_example(tab, :flats)
  expect pages.earlier_plans(tab) == [62, 61].map(ridges_at)

  tab.click("Undo")
  expect tab.is_visible(no_room_for([61]))
  tab.reload()
  expect pages.earlier_plans(tab) == [ridges_at(62)] and saved_plan(tab).heights.a == 62
}

test "earlier plans don't give way to a plan that could never fit" {
  tab = open_with_room(22)
  for height in 61..=62 { open_ridges(tab, height) }
  open_ridges(tab, 63, stretches: 900)
  expect tab.has_text(css("body"), unsaved)

  pick_example(tab, :flats)
  expect tab.is_visible(no_room_for([63]))
  tab.reload()
  expect pages.earlier_plans(tab) == [62, 61].map(ridges_at)
}

test "if nothing can be stored, the page says that a replaced plan isn't kept" {
  tab = open_tab("/")
  for height in 61..=62 { open_ridges(tab, height) }
  tab.set_storage_full(true)
  pick_example(tab, :flats)
  expect tab.is_visible(no_room_for([62])) and pages.earlier_plans(tab) == [ridges_at(61)]
  tab.click("Undo")
  expect pages.antennas(tab) == ["62 m", "28 m"]
}
