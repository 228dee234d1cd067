import test_tabs { css, open_tab }
import ./pages { bring_back, drop, enter, open_link, pick_example, saved_plan }

with test_tabs

fn ridges_at(height: Int) -> Text { "Ashby to Brook End, 24 km A {height} m, B 28 m" }

test "the last five are listed, newest first and none twice" {
  set_time_limit(120s)
  tab = open_tab("/")
  for height in 61..=66 {
    pick_example(tab, :ridges)
    enter(tab, css("#mast-a [name=antenna]"), "{height}")
  }

  pick_example(tab, :flats)
  expect pages.earlier_plans(tab) == [66, 65, 64, 63, 62].map(ridges_at)
  for height in [63, 65] { bring_back(tab, ridges_at(height)) }
  expect pages.earlier_plans(tab) == [63, 66, 65, 64, 62].map(ridges_at)
}

test "an untouched example isn't kept, nor is a plan that hasn't been replaced" {
  tab = open_tab("/")
  for example in Example.all { pick_example(tab, example) }
  drop(tab, "lake.csv", "distance_km,ground_m\n0,0\n50,0\n")
  tab.click("Swap ends")
  drop(tab, "same.json", json.encode(saved_plan(tab)))
  drop(tab, "late.csv", "distance_km,ground_m\n1,0\n")
  tab.click("Earlier plans")
  expect tab.is_visible("None yet. A plan is kept here when an example or a file replaces it.")
}

test "a tab that has missed another's changes doesn't lose them to an example" {
  tab = open_tab("/")
  var mine = Example.ridges.plan(), kept = Earlier()
  mine.move_antenna(:a, 61)
  kept.add(mine)
  mine.move_antenna(:a, 62)
  tab.store(:local, earlier_key, json.encode(kept), is_heard: false)
  tab.store(:local, plan_key, json.encode(mine), is_heard: false)
  pick_example(tab, :flats)
  expect pages.earlier_plans(tab) == [62, 61].map(ridges_at)
}

test "the page says so if the earlier plans can't be read, and still keeps the next" {
  tab = open_link(30, 20)
  tab.store(:local, earlier_key, `{"plans":[7]}`)
  tab.click("Earlier plans")
  expect tab.is_visible("The earlier plans in this browser can't be read.")
  tab.press("escape")
  pick_example(tab, :flats)
  expect pages.earlier_plans(tab) == ["West to East, 20 km A 30 m, B 20 m"]
}
