import test_tabs { css, open_blank_tab, open_tab }
import ./pages { antennas, recommended, verdict }

with test_tabs

test "the page opens on a link that needs work, and offers the fix" {
  tab = open_tab("/")
  expect verdict(tab) == "Link fails, 12.5 m short"
  expect tab.has_text(css(".obstacle"), "Trees near Miller's Ridge at 8 km")
  expect recommended(tab) == "A 52 m, B 28 m $16,080"

  tab.click("Use these heights")
  expect verdict(tab) == "Link passes, 0.1 m to spare" and antennas(tab) == ["52 m", "28 m"]
}

test "a saved plan that can't be read gives way to the first example" {
  tab = open_blank_tab()
  tab.store(:local, "plan", `{"link":7}`)
  tab.visit("/")
  expect verdict(tab) == "Link fails, 12.5 m short"
}

test "the page fits its window, and the picture keeps still as the verdict changes" {
  set_time_limit(120s)
  tab = open_tab("/")
  tab.resize(each(340, 800, 1024, 1280), 800)
  tab.focus("Antenna A")
  before = tab.bounding_box(css("#path-chart"))
  for key in ["pageup", "pageup", "end"] {
    tab.press(key)
    expect tab.bounding_box(css("#path-chart")) == before
    expect not tab.overflows_horizontally(css("html"))
  }
}

test "random clicking and typing breaks nothing" {
  set_time_limit(180s)
  open_tab("/").run_random_steps(80)
}
