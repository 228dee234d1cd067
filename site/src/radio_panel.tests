import test_tabs { css, open_tab }
import ./pages { enter, open_link, saved_plan, verdict }
import ./samples

with test_tabs

// The beam crosses the knoll 23 m above the trees. At 6 GHz the zone's radius there is 13.69 m, and
// the bulge is 4.43 m in standard air and 8.79 m in thin air.
test "each field changes the margin as the formulas say" {
  tab = open_link(40, 20)
  expect verdict(tab) == "Link passes, 0.5 m to spare"
  enter(tab, "Frequency, GHz", "1.5")
  expect verdict(tab) == "Link fails, 13.2 m short"
  enter(tab, "Frequency, GHz", "6")
  enter(tab, "k factor of air 2", "0.5")
  expect verdict(tab) == "Link fails, 2.5 m short"
  enter(tab, "Zone to clear in air 2", "90")
  expect verdict(tab) == "Link fails, 1.1 m short"
  expect tab.has_text(css(".obstacle"), "Sub-refractive air (k = 0.5, 90% of the zone).")
}

test "a new length stretches the ground" {
  tab = open_link(40, 20)
  enter(tab, "Path length, km", "10")
  expect verdict(tab) == "Link passes, 11.1 m to spare"
  expect tab.has_text(css(".obstacle"), "Trees on Knoll at 2.5 km")
}

test "air conditions are added up to six, and removed down to one" {
  tab = open_link(40, 20)
  for _ in 0..4 {
    tab.click("Add an air condition")
    tab.click("Ground fog air (k = 0.5)")
  }

  expect verdict(tab) == "Link fails, 2.5 m short" and tab.is_disabled("Add an air condition")
  for _ in 0..5 { tab.click("Remove air 2") }
  expect verdict(tab) == "Link passes, 4.8 m to spare" and tab.is_disabled("Remove air 1")
}

test "removing a mild air condition leaves the harsh one to be checked" {
  tab = open_link(38, 20)
  tab.click("Remove air 1")
  expect verdict(tab) == "Link fails, 1.0 m short"
  expect tab.value("Name of air 1") == "Sub-refractive" and tab.value("k factor of air 1") == "0.67"
}

test "each row's fields change that row's air condition" {
  tab = open_link(40, 20)
  enter(tab, "Name of air 1", " Dawn ")
  enter(tab, "k factor of air 1", "0.9")
  enter(tab, "Zone to clear in air 1", "80")
  expect saved_plan(tab).link.airs
    == [Air { name: "Dawn", k: :decimal(0.9), share: 80 }, samples.thin]
}

test "the air conditions on offer have the usual k factors, and need the whole zone" {
  tab = open_link(40, 20)
  tab.click("Add an air condition")
  expect tab.texts(css("#radio [role=menuitem]")) == [
    "Standard air (k = 1.33)",
    "Unbent air (k = 1)",
    "Sub-refractive air (k = 0.67)",
    "Ground fog air (k = 0.5)",
    "Super-refractive air (k = 3)",
  ]
}

test "the sixth air condition takes what's entered" {
  tab = open_tab("/")
  tab.press_in("Antenna A", "end")
  for _ in 0..3 {
    tab.click("Add an air condition")
    tab.click("Unbent air (k = 1)")
  }

  expect verdict(tab) == "Link passes, 5.2 m to spare"
  enter(tab, "k factor of air 6", "0.4")
  expect verdict(tab) == "Link fails, 4.1 m short" and tab.has_text(css(".obstacle"), "at 17.2 km")
}
