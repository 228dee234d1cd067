import test_tabs { BrowserTab, open_blank_tab }
import ./examples { Example }
import ./pages { allow, bring_back, drop, enter, open_wood, pick_example, saved_plan, verdict }
import ./samples { old_wood }
import ./wording

with test_tabs

const labels = [
  "Survey error, m",
  "Tree growth, m a year",
  "Mature height, m",
  "Service life, years",
]

// A field keeps a figure as it was typed, so 1 and 1.0 both read as 1 here.
fn entries(tab: BrowserTab) -> Text {
  labels.map(label => wording.trimmed(tab.value(label))).join(" ")
}

const starting = "0 0 30 20"

test "each field changes its own figure, as a step to undo" {
  tab = open_wood()
  expect entries(tab) == starting and verdict(tab) == "Link passes, 2.3 m to spare"
  allow(tab, error: "1", growth: "0.5", mature: "50", life: "60")
  expect saved_plan(tab).link.allowances
    == Allowances { error: 1, growth: 0.5, mature: 50, life: 60 }
  expect verdict(tab) == "Link fails, 28.7 m short"

  for before in ["1 0.5 50 20", "1 0.5 30 20", "1 0 30 20", starting] {
    tab.click("Undo")
    expect entries(tab) == before
  }

  expect tab.is_disabled("Undo") and verdict(tab) == "Link passes, 2.3 m to spare"
}

test "swapping the ends, a new length and a survey leave the figures alone" {
  tab = open_wood()
  allow(tab, error: "1", growth: "0.5", mature: "25", life: "7")
  tab.click("Swap ends")
  enter(tab, "Path length, km", "12")
  drop(tab, "lake.csv", "distance_km,ground_m\n0,0\n50,0\n")
  expect saved_plan(tab).link.profile.length == 50 and entries(tab) == "1 0.5 25 7"
}

const wood_entry = "West to East, 10 km A 35 m, B 35 m"

test "the figures come back after a reload, from a saved plan and from Earlier plans" {
  set_time_limit(120s)
  tab = open_wood()
  allow(tab, error: "1", growth: "0.5")
  tab.click("Save")
  tab.click("The whole plan, as JSON")
  file = tab.downloads()[0].body
  tab.reload()
  expect verdict(tab) == "Link fails, 8.7 m short"

  pick_example(tab, :ridges)
  expect entries(tab) == starting and verdict(tab) == "Link fails, 12.5 m short"
  if each(true, false) { drop(tab, "mine.json", file) } else { bring_back(tab, wood_entry) }
  expect entries(tab) == "1 0.5 30 20" and verdict(tab) == "Link fails, 8.7 m short"
}

test "an example with only its allowances changed is kept under Earlier plans" {
  tab = open_wood()
  pick_example(tab, :ridges)
  allow(tab, life: "30")
  pick_example(tab, :ridges)
  bring_back(tab, "Ashby to Brook End, 24 km A 30 m, B 28 m")
  expect entries(tab) == "0 0 30 30"
}

test "the examples have the starting figures" {
  expect Example.all.all(example => example.plan().link.allowances == Allowances {})
}

type Source = file | browser | earlier_plans

test "a plan that was saved before there were allowances opens with the starting figures" {
  set_time_limit(120s)
  source = each(Source.file, :browser, :earlier_plans)
  tab = open_blank_tab()
  if source == :browser { tab.store(:local, "plan", old_wood()) }
  if source == :earlier_plans { tab.store(:local, "earlier", "\{\"plans\":[{old_wood()}]}") }
  tab.visit("/")
  if source != :browser {
    allow(tab, error: "3", growth: "1", mature: "40", life: "50")
  }

  if source == :file { drop(tab, "old.json", old_wood()) }
  if source == :earlier_plans { bring_back(tab, wood_entry) }
  expect entries(tab) == starting and verdict(tab) == "Link passes, 2.3 m to spare"
}
