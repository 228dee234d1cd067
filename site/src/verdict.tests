import test_tabs { BrowserTab, css, open_tab }
import ./pages { allow, open_link, open_wood, point_at_path, recommended, verdict }
import ./profile { Point }
import ./samples { wood }
import ./profile_edits

with test_tabs

fn allowed(tab: BrowserTab) -> Text { tab.texts(css(".verdict .allowed")).join("") }
fn lasting(tab: BrowserTab) -> Text { tab.texts(css(".verdict .lifetime")).join("") }

test "the verdict says what it allows for, and only gives a year if the trees grow" {
  tab = open_wood()
  expect allowed(tab) == "Takes the survey as it stands, with no error or tree growth."
  allow(tab, error: "1.5")
  expect allowed(tab) == "Allows for 1.5 m of survey error, and no tree growth."
  expect verdict(tab) == "Link passes, 0.8 m to spare" and lasting(tab) == ""

  allow(tab, growth: "0.25", mature: "40")
  expect allowed(tab)
    == "Allows for 1.5 m of survey error, and 20 years of tree growth at 0.25 m a year, up to 40 m."
  allow(tab, error: "0", life: "1")
  expect allowed(tab)
    == "Allows for 1 year of tree growth at 0.25 m a year, up to 40 m, and no survey error."
}

test "growing trees fail a link that passes today, and a survey error fails it sooner" {
  tab = open_wood()
  allow(tab, growth: "0.5")
  expect verdict(tab) == "Link fails, 7.7 m short" and recommended(tab) == "A 43 m, B 43 m $8,600"
  expect lasting(tab) == "First fails in year 5: Trees at 5 km."

  allow(tab, error: "1")
  expect verdict(tab) == "Link fails, 8.7 m short" and recommended(tab) == "A 44 m, B 44 m $8,800"
  expect lasting(tab) == "First fails in year 3: Trees at 5 km."

  allow(tab, error: "3")
  expect lasting(tab) == "Fails today, in year 0: Trees at 5 km."
}

test "the verdict goes by the last year of the service life, and the first failure looks past it" {
  tab = open_wood()
  allow(tab, growth: "0.5", life: "4")
  expect verdict(tab) == "Link passes, 0.3 m to spare"
  expect lasting(tab) == "First fails in year 5: Trees at 5 km."
  allow(tab, life: "5")
  expect verdict(tab) == "Link fails, 0.2 m short"

  allow(tab, growth: "0.13", life: "18")
  expect verdict(tab) == "Link passes, 0.0 m to spare"
  expect lasting(tab) == "First fails in year 19: Trees at 5 km."
}

test "trees stop at the mature height, and taller ones stay as they are" {
  tab = open_wood()
  allow(tab, growth: "0.5", mature: "22")
  expect verdict(tab) == "Link passes, 0.3 m to spare"
  expect lasting(tab) == "These heights last 100 years or more."
  allow(tab, mature: "15")
  expect verdict(tab) == "Link passes, 2.3 m to spare"
}

test "trees at a mast's foot grow past its antenna, with no survey error" {
  var link = wood()
  profile_edits.put(edit link.profile, Point { at: 0, ground: 100, trees: 28 })
  profile_edits.put(edit link.profile, Point { at: 0.01, ground: 100 })
  tab = open_link(37, 60, link: link)
  allow(tab, error: "2", growth: "0.5", mature: "40")
  expect verdict(tab) == "Link fails, 1.0 m short"
  expect tab.has_text(css(".obstacle"), "Trees at 0 km")
  expect lasting(tab) == "First fails in year 19: Trees at 0 km."

  tab.press_in("Antenna A", "up")
  expect verdict(tab) == "Link passes, 0.0 m to spare"
  expect lasting(tab) == "First fails in year 21: Trees at 0 km."
}

test "the first failure names its own year's obstacle, from either end" {
  tab = open_tab("/")
  tab.click("Use these heights")
  allow(tab, growth: "0.3")
  expect verdict(tab) == "Link fails, 3.8 m short" and recommended(tab) == "A 60 m, B 25 m $16,800"
  expect lasting(tab) == "First fails in year 8: Trees near Miller's Ridge at 8 km."

  allow(tab, error: "2")
  expect verdict(tab) == "Link fails, 5.8 m short" and tab.has_text(css(".obstacle"), "at 8 km")
  expect lasting(tab) == "Fails today, in year 0: Ground near Crow Hill at 17.2 km."
  expect recommended(tab) == "A 62 m, B 27 m $17,640"

  tab.click("Swap ends")
  expect verdict(tab) == "Link fails, 5.8 m short" and tab.has_text(css(".obstacle"), "at 16 km")
  expect lasting(tab) == "Fails today, in year 0: Ground near Crow Hill at 6.8 km."
  expect recommended(tab) == "A 27 m, B 62 m $17,640"
}

// Each meter at one mast lifts the beam by half a meter over the trees, which is a year's growth.
test "the first failure follows a drag before it's let go" {
  tab = open_wood()
  allow(tab, growth: "0.5")
  point_at_path(tab, 0, 135.0)
  tab.pointer_down()
  point_at_path(tab, 0, 141.0)
  expect lasting(tab) == "First fails in year 11: Trees at 5 km."
}
