import test_tabs { BrowserTab, css, open_blank_tab, open_tab }
import ./pages {
  allow, bring_back, drop, enter, obstacle, open_older_wood, open_wood, pick_example, recommended,
  saved_plan, verdict,
}
import ./samples { old_wood }

with test_tabs

const first = "k factor of air 1"
const second = "k factor of air 2"

fn trees_in(k: Str) -> Text {
  "Controlling obstacle: Trees at 5 km, in Standard air (k = {k})."
}

test "a fraction is judged by its value, and shown as it was typed" {
  tab = open_wood()
  for k in ["4/3", "8/6", "157/117"] {
    enter(tab, first, k)
    expect verdict(tab) == "Link passes, 2.3 m to spare" and obstacle(tab) == trees_in(k)
    expect recommended(tab) == "A 33 m, B 33 m $6,600" and tab.value(first) == k
  }

  tab.click("Undo")
  expect obstacle(tab) == trees_in("8/6") and tab.value(first) == "8/6"
}

test "a fraction loses its spaces, and a decimal that's typed over it is a decimal" {
  tab = open_wood()
  tab.type(first, " 3 / 4 ")
  tab.press("tab")
  expect obstacle(tab) == trees_in("3/4") and tab.value(first) == "3/4"
  expect verdict(tab) == "Link passes, 1.2 m to spare"
  expect recommended(tab) == "A 34 m, B 34 m $6,800"

  allow(tab, growth: "0.5")
  for k in ["3/4", "0.75"] {
    enter(tab, first, k)
    expect obstacle(tab) == trees_in(k) and tab.value(first) == k
    expect verdict(tab) == "Link fails, 8.8 m short" and recommended(tab) == "A 44 m, B 44 m $8,800"
    expect tab.texts(css(".lifetime")) == ["First fails in year 3: Trees at 5 km."]
  }
}

test "the spaces go however the field is left, in any language, even if the fraction is the same" {
  set_time_limit(120s)
  tab = open_blank_tab()
  tab.set_language(each("en", "de"))
  tab.visit("/")
  for elsewhere in [css("h1"), css("#path-chart"), second] {
    tab.type(first, "4 /3 ")
    tab.click(elsewhere)
    expect tab.value(first) == "4/3"
  }

  tab.click("Undo")
  expect tab.value(first) == "1.33" and tab.is_disabled("Undo")
}

test "a fraction may be at either end of the range" {
  tab = open_wood()
  enter(tab, first, "1/5")
  expect verdict(tab) == "Link fails, 6.0 m short" and recommended(tab) == "A 41 m, B 41 m $8,200"
  enter(tab, first, "100/1")
  expect obstacle(tab) == trees_in("100/1")
}

test "anything else with a slash is refused, with what the field takes" {
  set_time_limit(120s)
  tab = open_wood()
  before = saved_plan(tab)
  for typed in "1/6,101/1,4/0,0/3,-2/3,1.5/2,1 1/3,1000/750,4/,/3,4/3/2,0.667".split(',') {
    enter(tab, first, typed)
    tab.press("tab")
    expect tab.has_text(css("#notices"), "a fraction such as 4/3")
    expect obstacle(tab) == trees_in("1.33") and tab.value(first) == "1.33"
    tab.click(css("#notices button"))
  }

  enter(tab, "Frequency, GHz", "13/2")
  tab.press("tab")
  expect tab.has_text(css("#notices"), "Enter from 0.1 to 100 GHz") and saved_plan(tab) == before
}

test "a fraction is one step to undo, and stays as its air condition changes and moves" {
  tab = open_tab("/")
  enter(tab, second, "3/4")
  expect verdict(tab) == "Link fails, 10.9 m short" and recommended(tab) == "A 52 m, B 26 m $15,600"
  expect obstacle(tab).ends_with("at 8 km, in Sub-refractive air (k = 3/4).")
  tab.click("Undo")
  expect tab.value(second) == "0.67" and verdict(tab) == "Link fails, 12.5 m short"
  tab.click("Redo")
  expect tab.value(second) == "3/4" and verdict(tab) == "Link fails, 10.9 m short"

  enter(tab, "Name of air 2", "Dawn")
  enter(tab, "Zone to clear in air 2", "90")
  tab.click("Remove air 1")
  expect tab.value(first) == "3/4" and tab.value(second) == "3.00"
  expect obstacle(tab).ends_with("in Dawn air (k = 3/4, 90% of the zone).")
}

test "the longest fractions fit on a desk and on a phone, whose keyboard has a slash" {
  set_time_limit(120s)
  width = each(360, 1024, 1280)
  tab = open_blank_tab()
  if width == 360 { tab.add_touch_screen() }
  tab.visit("/")
  tab.resize(width, 800)
  enter(tab, first, "157/117")
  enter(tab, second, "888/999")
  tab.press("tab")
  expect not tab.overflows_horizontally(css("[aria-label^='k factor']"))
  expect not tab.overflows_horizontally(css("[aria-label^='Zone to clear']"))
  expect not tab.overflows_horizontally(css("html"))
  expect tab.attribute(first, "inputmode") is none and tab.attribute(first, "type") is none
}

fn k_factors(tab: BrowserTab) -> Text {
  [first, second, "k factor of air 3"].map(field => tab.value(field)).join(" ")
}

type Trip = swap | reload | file | earlier_plans

test "fractions read as they were typed after a swap, a reload, a saved plan and Earlier plans" {
  set_time_limit(120s)
  tab = open_tab("/")
  pick_example(tab, :forest)
  enter(tab, first, "4/3")
  enter(tab, second, "2/3")
  expect recommended(tab) == "A 24 m, B 20 m $4,960"
  expect k_factors(tab) == "4/3 2/3 3.00" and verdict(tab) == "Link fails, 0.8 m short"
  tab.click("Save")
  tab.click("The whole plan, as JSON")
  file = tab.downloads()[0].body

  trip = each(Trip.swap, :reload, :file, :earlier_plans)
  if trip is :file | :earlier_plans {
    pick_example(tab, :ridges)
    tab.reload()
    expect k_factors(tab) == "1.33 0.67 3.00" and verdict(tab) == "Link fails, 12.5 m short"
  }

  match trip {
    :swap => tab.click("Swap ends")
    :reload => tab.reload()
    :file => drop(tab, "mine.json", file)
    :earlier_plans => bring_back(tab, "School to Water Tower, 3.6 km A 22 m, B 21 m")
  }

  expect k_factors(tab) == "4/3 2/3 3.00" and verdict(tab) == "Link fails, 0.8 m short"
  expect obstacle(tab).ends_with("in Sub-refractive air (k = 2/3).")
}

test "a plan that was saved before there were fractions opens with its decimal" {
  set_time_limit(120s)
  saved = old_wood(more: `,"allowances":{"error":0.0,"growth":0.00,"mature":30.0,"life":20}`)
  tab = open_older_wood(saved, it => enter(it, first, "4/3"))
  expect tab.value(first) == "1.33" and obstacle(tab) == trees_in("1.33")
  expect verdict(tab) == "Link passes, 2.3 m to spare"
}
