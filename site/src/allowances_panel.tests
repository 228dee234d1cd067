import test_tabs { BrowserTab }
import ./examples { Example }
import ./pages {
  allow, bring_back, drop, enter, open_older_wood, open_wood, pick_example, saved_plan, verdict,
  wood_entry,
}
import ./samples { lake, old_wood }
import ./wording

with test_tabs

const labels = [
  "Survey error, m",
  "Tree growth, m a year",
  "Mature height, m",
  "Service life, years",
]

// A field keeps a figure as it was typed, so 1 and 1.0 both read as 1 here.
fn entries(tab: BrowserTab) -> Text {
  labels.map(label => wording.trimmed(tab.value(label))).join(" ")
}

const starting = "0 0 30 20"

test "each field changes its own figure, as a step to undo" {
  tab = open_wood()
  expect entries(tab) == starting and verdict(tab) == "Link passes, 2.3 m to spare"
  allow(tab, error: "1", growth: "0.5", mature: "50", life: "60")
  expect saved_plan(tab).link.allowances
    == Allowances { error: 1, growth: 0.5, mature: 50, life: 60 }
  expect verdict(tab) == "Link fails, 28.7 m short"

  for before in ["1 0.5 50 20", "1 0.5 30 20", "1 0 30 20", starting] {
    tab.click("Undo")
    expect entries(tab) == before
  }

  expect tab.is_disabled("Undo") and verdict(tab) == "Link passes, 2.3 m to spare"
}

test "swapping the ends, a new length and a survey leave the figures alone" {
  tab = open_wood()
  allow(tab, error: "1", growth: "0.5", mature: "25", life: "7")
  tab.click("Swap ends")
  enter(tab, "Path length, km", "12")
  drop(tab, "lake.csv", lake)
  expect saved_plan(tab).link.profile.length == 50 and entries(tab) == "1 0.5 25 7"
}

test "the figures come back after a reload, from a saved plan and from Earlier plans" {
  set_time_limit(120s)
  tab = open_wood()
  allow(tab, error: "1", growth: "0.5")
  tab.click("Save")
  tab.click("The whole plan, as JSON")
  file = tab.downloads()[0].body
  tab.reload()
  expect verdict(tab) == "Link fails, 8.7 m short"

  pick_example(tab, :ridges)
  expect entries(tab) == starting and verdict(tab) == "Link fails, 12.5 m short"
  if each(true, false) { drop(tab, "mine.json", file) } else { bring_back(tab, wood_entry) }
  expect entries(tab) == "1 0.5 30 20" and verdict(tab) == "Link fails, 8.7 m short"
}

test "an example with only its allowances changed is kept under Earlier plans" {
  tab = open_wood()
  pick_example(tab, :ridges)
  allow(tab, life: "30")
  pick_example(tab, :ridges)
  bring_back(tab, "Ashby to Brook End, 24 km A 30 m, B 28 m")
  expect entries(tab) == "0 0 30 30"
}

test "the examples have the starting figures" {
  expect Example.all.all(example => example.plan().link.allowances == Allowances {})
}

test "a plan that was saved before there were allowances opens with the starting figures" {
  set_time_limit(120s)
  tab = open_older_wood(
    old_wood(),
    it => allow(it, error: "3", growth: "1", mature: "40", life: "50"),
  )
  expect entries(tab) == starting and verdict(tab) == "Link passes, 2.3 m to spare"
}
